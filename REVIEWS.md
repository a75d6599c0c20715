# Reviews

## 2027-01-07, at 5b0bdb4
**No bug found.**

### What was tried
All but the last item went through a caller outside the package, which wasn't committed.
- 4,000 drawn shows beside a Python model of the rules in README.md and NOTES.md. They mixed `move`, `align`, `follow`, `forget_readings` and `set_quiet_level` with blocks of 0 to 600 frames, full-scale sound, sound just at the quiet level, one-sample delays and crossfades, and tied readings. Every delay, target, motion and refusal agreed. Of 68 million samples, those of steady whole-sample taps were exact, and the rest were within 48.
- Distances that are infinite, negative or not a number, an offset that makes a delay negative, and settings and deadlines at and past their limits. Nothing panicked.
- The largest ring, 64 taps at the fastest glide, and a six-hour night with gusts and 5% strays. None took over 3 s.
- The demo, the benchmark and the check for page faults. The times are close to README.md's, and there were no faults.

A JavaScript build wasn't tried, and nobody has listened.

### For the owner to decide
README.md or NOTES.md names each of these, so none counts as a bug, but each could hurt a show. They're on the default settings, with a 200 m tower at 30 °C, unless they say otherwise.
1. **A dead sensor can lock out a good one.** 61 readings of 0 °C on a new line put the tower 31 ms late, with no refusal. The next 1,000 readings of 30 °C were all refused as `:failed_sensor`. The same happens if the operator calls `forget_readings` while the sensor is dead, which its refusals invite, or if it fails in steps of 10 °C.
2. **A stuck wind gauge is never refused.** After a calm memory, 31 readings of a 40 m/s headwind put the tower 74 ms late.
3. **One tower that's out of range stops them all.** With a second tower at 690 m, the air cooled to 18 °C. Once that tower needed over 2 s, every reading was refused, and the 200 m tower was left 5 ms early. A 3.5 m tower with an offset of -10 ms stopped them too, as the air warmed.
4. **A knob that passes over the music starts the crossfades.** One block of 128 frames at the top level made a waiting tap jump 10 ms in the middle of a song. For a tap at 1 ms, the shortened crossfade was over within that block.
5. **`align` believes strays.** One reading of 0 °C put the tower 31 ms late. In air of 22 °C, a stray 30 °C every 20 s kept it 8 ms early for all of ten minutes, despite a deadline of 30 s. At 15 °C, a Fahrenheit sensor's 59 set its target 40 ms early.
6. **`for_towers` and `align` are rougher than `follow`.** At 100% humidity the tower was 3.8 ms late, and a tap halfway between two samples lost 2.5 dB at 15 kHz.
7. **A new level is slow on the largest ring.** It took about 80 ms, which would drop live blocks.
