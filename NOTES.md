# Notes

## Open questions
- **May a shortened crossfade make a later correction wait longer?** It may, since a tap is free as soon as its crossfade ends. The next correction then starts sooner, and a third may have to wait for that one instead of replacing it. Say a tap at 480 begins a quiet crossfade to 624, and moves with no time to spare come 100 and 1,000 frames later. The last waits 1,880 frames, where behind a full crossfade it would wait 1,400. Nor does it inherit the deadline of a correction that has already begun. The alternative is to keep the tap busy for the full length.

## What must always hold
1. A steady tower at a whole-sample delay plays the mix exactly, bit for bit.
2. No tower plays sound that has been overwritten, or that hasn't been written yet.
3. A small correction never moves a tower faster than the glide limit, or past its target.
4. A large correction waits for a quiet passage or for its deadline, and never waits longer.
5. Each tower's delay is the time that sound takes to reach it through tonight's air.
6. Once the line is made, nothing allocates, however many towers there are.
7. A crossfade that begins before its deadline plays, skips and repeats no sound over the quiet level, however near the tower is, and whatever the band does next.

## Other rules
- The glide limit is both a speed and a size. `glide_ppm` limits how fast a tap glides, and `largest_glide` divides small corrections from large ones.
- A deadline is for the start of a crossfade, and not for its end.
- `for_towers` and `align` take the air to be dry and still. On a humid tropical night sound is about 0.5% faster, which is 1.4 ms for each 100 m. A tower's `offset` can make up for it.
- `for_towers` and `align` don't round a delay to a whole sample, so a steady tower loses up to 2.5 dB at 15 kHz.
- Quiet is judged on the sound that the tower is about to play, and not on what the stage is playing now. One quiet passage has to cover a full crossfade at both delays and everything between them, so a longer jump needs a longer passage.
- A tower whose old or new delay is shorter than the crossfade can't see a full one ahead, so its passage ends with the newest sound. That passage is no shorter for it, so a tiny hole in the music never counts as a pause.
- The silence before the first sample counts as written, and as quiet.
- A correction is measured from where the tap is now, or from where its crossfade will leave it. A tap that's waiting stays where it is.
- A deadline is counted in frames processed, and not by the clock. Lengths of time are rounded down to whole frames, except for `largest_glide` and a tower's `offset`.
- A new large correction keeps the deadline of one that's already waiting, if that's sooner. A small one ends the wait, even if it comes from one stray reading. A deadline of zero or less is due at once.
- Delays are rounded to the nearest 2^-28 of a sample, and a glide's step is rounded down to one.
- A crossfade is linear, and a shortened one sounds just as it would if that were the setting. Its length is fixed as it begins, by its own tap's delays, and no later `move` or `align` changes it.
- When a crossfade ends, its tap is free to glide or to crossfade again. A correction that falls due during one begins as it ends.
- A temperature below -90 °C or above 60 °C is refused, as a broken sensor's. `align` believes any other, however sudden. So a sensor that reads in Fahrenheit is believed at 60 °F and below.
- If the air cools until one tower needs more than `longest_delay`, `align` is refused, and no tower follows it.
- A peak between two samples that would pass full scale is clipped.
