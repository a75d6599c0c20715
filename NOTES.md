# Notes

## Open questions
None.

## What must always hold
1. A steady tower at a whole-sample delay plays the mix exactly, bit for bit.
2. No tower plays sound that has been overwritten, or that hasn't been written yet.
3. A small correction never moves a tower faster than the glide limit, or past its target.
4. A large correction waits for a quiet passage or for its deadline, and never waits longer.
5. A crossfade that begins before its deadline plays, skips and repeats no sound over the quiet level that the line had as it began, however near the tower is, and whatever the band does next.
6. Each tower's delay is the time that sound takes to reach it through tonight's air. Once a reading that `follow` accepts leaves the memory full, every tap's target is a whole sample, within the tolerance of its middle delay, or half a sample if that's more. Rule 7 is the only exception.
7. In `follow`, a tower whose rounded middle delay is out of range keeps its tap as it was, and never changes what another tower does, or which readings are remembered.
8. While most of a full memory is good readings, no stray, however wild, sends a tower more than half a sample outside the delays that the good ones give.
9. A reading that `follow` refuses changes nothing. Its `:delay_out_of_range` is a report, and not a refusal.
10. Setting the quiet level that a line already has changes nothing that it plays or does, and setting one before the first block is the same as making the line with it.
11. Once the line is made, no call allocates, however many towers there are.

## Other rules
Corrections and deadlines:
- A correction is measured from where the tap is now, or from where its crossfade will leave it. A tap that's waiting stays where it is.
- A deadline is counted in frames processed, and not by the clock. One of zero or less is due at once. If a large correction replaces one that's waiting, the sooner deadline holds.
- A correction that falls due during a crossfade begins as that ends, even if it was shortened. A later correction then has to wait for the new crossfade, and doesn't inherit its deadline.
- With a tolerance under half a sample, `follow` may move a tap to the target that it already has. That counts as a correction, with that call's deadline.

Quiet:
- A tap's passage is the sound that its tower is about to play, at both delays and between them, and not what the stage is playing now. If some of that hasn't arrived, the passage ends with the newest sound. It's no shorter for that, so a tiny hole in the music never counts as a pause.
- The silence before the first sample counts as written, and as quiet.
- A quiet level that's replaced before any frame is processed has no effect.
- A shortened crossfade sounds just as it would if its length were the setting.

Weather:
- `for_towers` and `align` don't look at a bearing, even one that's out of range.
- A sensor that reads in Fahrenheit is believed at 60 °F and below.
- The memory counts readings, and not time. An old reading counts as much as a new one until it's pushed out.

Rounding:
- Lengths of time are rounded down to whole frames, except for `largest_glide`, `tolerance` and a tower's `offset`. Delays and the tolerance are rounded to the nearest 2^-28 of a sample.

A call reports the first fault that it finds, and an infinite distance counts as a delay that's out of range:
- `DelayLine` checks the settings, in the order of README.md's table, and then each delay. `for_towers` checks the temperature and each distance before those.
- `align` checks the temperature, and then each tower in turn, for its distance and its delay.
- `follow` checks the temperature, the humidity, the wind's speed and its bearing. Then it checks each tower in turn for its distance and bearing, then for a failed sensor, and last each tower's delay.
