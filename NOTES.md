# Notes

## Open questions
- **Should humidity count?** The spec names only distance and temperature, so the air is taken to be dry and still. On a humid tropical night sound is about 0.5% faster, which is 1.4 ms for each 100 m. A tower's `offset` can make up for it.
- **Is the "glide limit" a speed or a size?** Both are kept. `glide_ppm` limits how fast a tap glides, and `largest_glide` divides small corrections from large ones.
- **Is the deadline for the start of a crossfade, or for its end?** It's taken to be for the start.
- **Should a sudden change of temperature be refused?** Any reading from -90 °C to 60 °C is believed. A dead sensor that reads 0 on a 30 °C night makes a 200 m tower 31 ms late, and 59 °F taken for Celsius makes it 40 ms early. Refusing a jump would need a limit on how fast the air can change.
- **Should one reading be enough to cancel a deadline?** It is. If a thermometer says 28 °C but flicks back to 30 °C every 20 s, a 400 m tower stays 3.8 ms early for as long as the band plays. Keeping the deadline instead could crossfade over music for a stray reading. A caller can average its readings.
- **Should a tower's delay be rounded to a whole sample?** It isn't, so a steady tower loses up to 2.5 dB at 15 kHz. Rounding would make it exact, for at most 10 µs of error at 48 kHz. Either way, that loss comes and goes 12 times a second during a default glide.

## What must always hold
1. A steady tower at a whole-sample delay plays the mix exactly, bit for bit.
2. No tower plays sound that has been overwritten, or that hasn't been written yet.
3. A small correction never moves a tower faster than the glide limit, or past its target.
4. A large correction waits for a quiet passage or for its deadline, and never waits longer.
5. Each tower's delay is the time that sound takes to reach it through tonight's air.
6. Once the line is made, nothing allocates, however many towers there are.
7. A crossfade that begins before its deadline plays, skips and repeats no sound over the quiet level, however near the tower is, and whatever the band does next.

## Other rules
- Quiet is judged on the sound that the tower is about to play, and not on what the stage is playing now. One quiet passage has to cover a full crossfade at both delays and everything between them, so a longer jump needs a longer passage.
- A tower whose old or new delay is shorter than the crossfade can't see a full one ahead, so its passage ends with the newest sound. That passage is no shorter for it, so a tiny hole in the music never counts as a pause.
- The silence before the first sample counts as written, and as quiet.
- A correction is measured from where the tap is now, or from where its crossfade will leave it. A tap that's waiting stays where it is.
- A deadline is counted in frames processed, and not by the clock. Lengths of time are rounded down to whole frames, except for `largest_glide` and a tower's `offset`.
- A new large correction keeps the deadline of one that's already waiting, if that's sooner. A small one ends the wait. A deadline of zero or less is due at once.
- Delays are rounded to the nearest 2^-28 of a sample, and a glide's step is rounded down to one.
- A crossfade is linear, and a shortened one sounds just as it would if that were the setting. Its length is fixed as it begins, by its own tap's delays, and no later `move` or `align` changes it.
- When a crossfade ends, its tap is free to glide or to crossfade again. A correction that falls due during one begins as it ends.
- A temperature below -90 °C or above 60 °C is refused, as a broken sensor's. A sensor that reads in Fahrenheit is believed at 60 °F and below.
- If the air cools until one tower needs more than `longest_delay`, `align` is refused, and no tower follows it.
- A peak between two samples that would pass full scale is clipped.
