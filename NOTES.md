# Notes

## Open questions
None.

## What must always hold
1. A steady tower at a whole-sample delay plays the mix exactly, bit for bit.
2. No tower plays sound that has been overwritten, or that hasn't been written yet.
3. A small correction never moves a tower faster than the glide limit, or past its target.
4. A large correction waits for a quiet passage or for its deadline, and never waits longer.
5. Each tower's delay is the time that sound takes to reach it through tonight's air. Once a reading that `follow` accepts leaves the memory full, every tap's target is a whole sample, within the tolerance of its middle delay, or half a sample if that's more. Only a tower whose rounded middle delay is out of range is excused.
6. Once the line is made, nothing allocates, however many towers there are. That includes `follow`, `forget_readings`, `set_quiet_level` and `quiet_level`.
7. A crossfade that begins before its deadline plays, skips and repeats no sound over the quiet level that the line had as it began, however near the tower is, and whatever the band does next.
8. While most of a full memory is good readings, no stray, however wild, sends a tower more than half a sample outside the delays that the good ones give.
9. Setting the quiet level that a line already has changes nothing that it plays or does.
10. A line whose quiet level is set before its first block behaves just as one that was made with that level.
11. In `follow`, a tower whose delay is out of range never changes what another tower does, or which readings are remembered.
12. No reading given to `follow` changes a tap whose rounded middle delay is out of range.
13. A reading that `follow` refuses for any other reason changes nothing.

## Other rules
- The glide limit is both a speed and a size. `glide_ppm` limits how fast a tap glides, and `largest_glide` divides small corrections from large ones.
- A deadline is for the start of a crossfade, and not for its end.
- `for_towers` and `align` take the air to be dry and still, and don't look at a bearing, even one that's out of range. On a humid tropical night sound is about 0.5% faster, which is 1.4 ms for each 100 m. `follow` allows for that.
- `for_towers` and `align` don't round a delay to a whole sample, so a steady tower loses up to 2.5 dB at 15 kHz.
- Quiet is judged on the sound that the tower is about to play, and not on what the stage is playing now. One quiet passage has to cover a full crossfade at both delays and everything between them, so a longer jump needs a longer passage.
- A tower whose old or new delay is shorter than the crossfade can't see a full one ahead, so its passage ends with the newest sound. That passage is no shorter for it, so a tiny hole in the music never counts as a pause.
- From the next frame, a new quiet level judges the whole of a passage, including sound that arrived before the call. Otherwise a lower level would break rule 7, and a higher one rule 4. A level that's replaced before any frame is processed has no effect.
- The silence before the first sample counts as written, and as quiet.
- A correction is measured from where the tap is now, or from where its crossfade will leave it. A tap that's waiting stays where it is.
- A deadline is counted in frames processed, and not by the clock. Lengths of time are rounded down to whole frames, except for `largest_glide`, `tolerance` and a tower's `offset`.
- A new large correction keeps the deadline of one that's already waiting, if that's sooner. A small one ends the wait, even if it comes from one stray reading that's given to `align`. A deadline of zero or less is due at once.
- Delays and the tolerance are rounded to the nearest 2^-28 of a sample, and a glide's step is rounded down to one.
- A crossfade is linear, and a shortened one sounds just as it would if that were the setting. Its length is fixed as it begins, by its own tap's delays, and no later `move` or `align` changes it.
- When a crossfade ends, its tap is free to glide or to crossfade again. A correction that falls due during one begins as it ends. So after a shortened crossfade the next correction starts sooner, and a third may have to wait for that one instead of replacing it, and doesn't inherit its deadline.
- A temperature below -90 °C or above 60 °C is refused, as a broken sensor's. `align` believes any other, however sudden. So a sensor that reads in Fahrenheit is believed at 60 °F and below.
- If the air cools until one tower needs more than `longest_delay`, `align` is refused, and no tower follows it.
- `follow` reports the first fault that it finds, in this order: the reading's values, each tower's distance and bearing, a failed sensor, and each tower's delay. An infinite distance is a delay that's out of range, as it is for `align`.
- The check for a failed sensor compares temperatures to a billionth of a degree, so 15.1 and 25.1 are just 10 °C apart.
- While the memory is filling, the median of an even number of delays is halfway between the middle two.
- One reading may give a delay that's out of range, and that isn't reported so long as the middle delay isn't.
- A tap that `follow` leaves alone doesn't take that call's deadline, even if it's sooner. With a tolerance under half a sample, a tap may be moved to the target that it already has, and then it does.
- The memory counts readings, and not time. An old reading counts as much as a new one until it's pushed out.
- A peak between two samples that would pass full scale is clipped.
