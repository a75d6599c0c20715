# Reviews

## 2027-01-07, at 5b0bdb4
**No bug found.**

### What was tried
All but the last item went through a caller outside the package, which wasn't committed.
- 4,000 drawn shows beside a Python model of the rules in README.md and NOTES.md. They mixed `move`, `align`, `follow`, `forget_readings` and `set_quiet_level` with blocks of 0 to 600 frames, full-scale sound, sound just at the quiet level, one-sample delays and crossfades, and tied readings. Every delay, target, motion and refusal agreed. Of 68 million samples, those of steady whole-sample taps were exact, and the rest were within 48.
- Distances that are infinite, negative or not a number, an offset that makes a delay negative, and settings and deadlines at and past their limits. Nothing panicked.
- The largest ring, 64 taps at the fastest glide, and a six-hour night with gusts and 5% strays. None took over 3 s.
- The demo, the benchmark and the check for page faults. The times are close to README.md's, and there were no faults.

A JavaScript build wasn't tried, and nobody has listened.

### For the owner to decide
README.md or NOTES.md names each of these, so none counts as a bug, but each could hurt a show. They're on the default settings, with a 200 m tower at 30 °C, unless they say otherwise.
1. **A dead sensor can lock out a good one.** 61 readings of 0 °C on a new line put the tower 31 ms late, with no refusal. The next 1,000 readings of 30 °C were all refused as `:failed_sensor`. The same happens if the operator calls `forget_readings` while the sensor is dead, which its refusals invite, or if it fails in steps of 10 °C.
2. **A stuck wind gauge is never refused.** After a calm memory, 31 readings of a 40 m/s headwind put the tower 74 ms late.
3. **One tower that's out of range stops them all.** With a second tower at 690 m, the air cooled to 18 °C. Once that tower needed over 2 s, every reading was refused, and the 200 m tower was left 5 ms early. A 3.5 m tower with an offset of -10 ms stopped them too, as the air warmed.
4. **A knob that passes over the music starts the crossfades.** One block of 128 frames at the top level made a waiting tap jump 10 ms in the middle of a song. For a tap at 1 ms, the shortened crossfade was over within that block.
5. **`align` believes strays.** One reading of 0 °C put the tower 31 ms late. In air of 22 °C, a stray 30 °C every 20 s kept it 8 ms early for all of ten minutes, despite a deadline of 30 s. At 15 °C, a Fahrenheit sensor's 59 set its target 40 ms early.
6. **`for_towers` and `align` are rougher than `follow`.** At 100% humidity the tower was 3.8 ms late, and a tap halfway between two samples lost 2.5 dB at 15 kHz.
7. **A new level is slow on the largest ring.** It took about 80 ms, which would drop live blocks.

## 2027-01-07, second review, at 2e89161
**No bug found.**

### What was tried
This looked where the first review didn't. None of the callers was committed.
- **Other builds.** The tests pass as JavaScript and as Wasm. 400 drawn shows gave the same hash of their samples, delays, motions and refusals in development, plain, small, AVX2-only, release, JavaScript and Wasm builds.
- **A C program's audio thread,** calling a release with 64 towers. It had no heap calls and no page faults, and used about 20 KB of stack.
- **Times, changing one thing.** Blocks of 1 to 262,144 frames, 64 to 4,096 towers, tied readings, and sound that keeps every tap one frame short of a passage. The worst for `process` was 12% of a core, for 64 crossfades in one-frame blocks at 48 kHz. `follow` grows in step with the towers.
- **Counts past 2^32 frames.** After 25 hours of silence a tap still found quiet, and a deadline of 25 hours fell on the right frame.
- **Known answers.** Most of the cases in the three tickets that added features. Tones through a glide, beside the exact sine. 3,000 drawn memories, whose targets matched the formula, and didn't change when the field was turned or the readings were shuffled.

No ARM build was tried, and still nobody has listened.

### For the owner to decide
These go on from the list above, with the same settings and tower. None breaks a rule in SPEC.md, README.md or NOTES.md.

8. **A steady fall can count as a failed sensor.** README.md warns of a jump of more than 10 °C, but the median lags by 31 readings, so a third of a degree in each is enough. That's a thunderstorm, if the station reports once a minute. The air fell to 18 °C by 0.33 °C a reading. The 31st was refused, and so were all 969 after it, which left the tower 12 ms early. At 0.32 °C a reading, none was refused.
9. **Moving a tower can lock out readings that would suit it.** The memory was full at 20 °C, and then a second tower went from 600 m to 690 m, in air of 28 °C. It needs 1.98 s there, which is in range. But the old readings put it over 2 s, and a refused reading never replaces them. All 1,000 were refused, leaving that tower 235 ms early and the 200 m one 8 ms late. `forget_readings` cures it, but README.md suggests that only for the temperature.
10. **A JavaScript build may not keep up.** README.md says only that it allocates. For 24 taps at 48 kHz, 2 s of sound took 1.1 to 1.6 s between samples, 1.5 to 1.9 s gliding, and 2.4 to 3.6 s crossfading. So the sound would drop out when the towers jump together. Wasm took 0.12 s at worst.
11. **A program that says `must not panic` can't be released if it calls `process`.** To see it, `stet add` the package, make `DelayLine([480.0])`, and process four samples under `if line.tap_count() == 1`. `stet release` reports an unproved guard at core/playback.stet:54, and ten other places, even with `--thorough` or after `stet prove deps`. The same program is released from inside this project, so the toolchain may be the cause. `must only panic explicitly` works, and nothing was seen to panic.
12. **`follow` undoes a correction that's made by ear.** A tap was moved 5 ms later with `move`. The next reading sent it back, and it jumped in the music at the deadline. A trim has to go in the tower's `offset`, which README.md doesn't say.
13. **Old readings outvote new ones after an outage.** The station came back at 22 °C, and the tower's target stayed 8 ms early until the 31st reading.
14. **A crossfade at its deadline can cancel the bass.** In a jump of 10 ms, a 50 Hz tone fell to 7% of its level halfway through. It didn't click. Gusts bring such crossfades: in an hour of unbroken music and a headwind of 5 ± 2 m/s, a 400 m tower jumped 18 times.
