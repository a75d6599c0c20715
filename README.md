# towerdelay
A multi-tap delay ring that keeps distant loudspeaker towers in time with the stage. You write the mix in, and get a delayed copy for each tower. As the weather changes the speed of sound, each tower follows: by a slow glide if the correction is small, and by a crossfade in a quiet moment if it's large.

Add it to a program with `stet add PATH/TO/THIS/FOLDER festival/towerdelay`.

```stet
import festival/towerdelay { DelayLine, Problem, Reading, Tower }

const towers = [Tower { meters: 60.0 }, Tower { meters: 140.0, offset: 10ms, bearing: 30.0 }]

// Call this on the audio thread for each block, with the weather station's reading if it's new.
fn play_block(edit line: DelayLine, mix: [i32], edit out: [i32], reading: Reading?) -> Problem? {
  claim never allocates
  claim never frees

  line.process(mix, edit out)

  // After `:delay_out_of_range`, the other towers have still followed. Any other problem changes
  // nothing. Don't log it here, since that allocates and can block.
  if reading is some(weather) {
    line.follow(towers, weather, deadline: 20s) catch problem { return problem }
  }

  none
}

fn main() {
  var line = DelayLine.for_towers(towers, celsius: 31.0)

  // The first tower's part is out[..128], and the second's is out[128..].
  var mix = [i32(0); 128], out = [i32(0); 2 * 128]
  reading = Reading { celsius: 27.5, humidity: 85.0, wind_speed: 3.0, wind_bearing: 45.0 }

  // Nothing moves until the line has 61 readings.
  for _ in 0..61 {
    reported = play_block(edit line, mix, edit out, reading)

    // A real program passes this to another thread to report.
    if reported is some(problem) { Log.line("{problem}") }
  }

  (near, far) = (line.motion(0), line.motion(1))
  Console.print("{near.name}, {far.name}")  // gliding, waiting
}
```

Samples are `i32`s that use the whole range, so shift 24-bit audio left by 8. A line has one owner, so call `follow`, `align` and `set_quiet_level` on the audio thread, between blocks.

**Give a live sensor's readings to `follow`, and not to `align`.** `align` believes any temperature from -90 °C to 60 °C, however sudden, and a small correction ends a wait. So one stray reading can move a tower, or cancel its deadline. A failed sensor's 0 is believed too, and on a 30 °C night that makes a 200 m tower 31 ms late. `align` and `for_towers` also take the air to be dry and still. On a humid tropical night sound is about 0.5% faster, which is 1.4 ms for each 100 m.

demo/main.stet follows three towers through a cooling evening, with a stray reading and a failed sensor. Build it with `stet build demo/main.stet -o tmp/demo`, and run `tmp/demo`.

## Following a weather station
A `Reading` has `celsius` (-90 to 60), a relative `humidity` (0 to 100%), a `wind_speed` (0 to 40 m/s) and the `wind_bearing` that the wind blows from. A tower's `bearing` is its direction from the stage. Bearings are from 0 to 360 degrees, and all of these but `celsius` are 0 if left out.

Sound goes toward a tower at its dry speed × (1 + 0.16 v) − `wind_speed` × cos(`wind_bearing` − `bearing`), where v = `humidity`/100 × 0.00603 × e^(17.62 `celsius` / (243.12 + `celsius`)).

The line remembers the latest readings that it accepted, and they move nothing until that memory is full. Each of them gives a tower a delay, by the tower as it's given in this call, and their median is its *middle delay*. A tap whose target is a whole sample within `tolerance` of that is left alone, and so is its deadline. Any other is moved to the nearest whole sample, halves up, as by `move`, if that's in range. So a tower comes to rest where it plays the mix exactly.

A reading is refused, isn't remembered, and changes nothing, if:
- any of its values, or a tower's distance or bearing, is out of range or isn't a number.
- the memory is full, and its temperature is more than 10 °C from the median of those remembered. That's `:failed_sensor`.

Any other reading is accepted, whatever delays it gives. If a tower's rounded middle delay, counting this reading, is under one sample or over `longest_delay`, its tap is left just as it was, with any glide, wait or deadline. It follows again from the first reading that brings it into range. `follow` fails with `:delay_out_of_range` for the first such tap, even while the memory fills. **After this one report, the reading is remembered, and the other towers have followed.** So don't give that reading again. `align` is different, and moves no tap if any delay is out of range.

**It has limits.**
- A sensor that's wrong from the start, or by 10 °C or less, is believed once it has most of the memory. So is a wrong humidity or wind that's in range.
- A good sensor is refused too, if the air only cools, or only warms, by more than 10 °C within (`memory` + 1) / 2 readings, since the median is then that far behind. It needn't be a jump. A steady change of over 20 / (`memory` + 1) °C a reading is enough: about 0.32 °C with the default memory of 61, 1.67 °C with 11, and 0.08 °C with 255.
- So a slow station wants a shorter memory, though that outvotes fewer strays. If it reports each minute, a thunderstorm that cools the air by 0.33 °C a minute is refused from the 31st reading on by default, and followed with a memory of 11.
- A refused reading isn't remembered, so the refusals go on until the air is back within 10 °C of the old median, or the operator empties the memory with `forget_readings`. That goes for a mended sensor too, if it was that far out from the start. **Check the sensor before you empty the memory,** since a dead one would then be believed.
- A real change is followed only once it has most of the memory, which by default takes 31 readings.

**`follow` undoes a trim by ear, without warning.** Once the memory is full, the next reading sends back a tap that you've trimmed with `move`, unless it's on a whole sample within `tolerance` of its middle delay. A lasting trim goes in the tower's `offset`.

## Changing the quiet level
A crowd can keep the gaps between songs over `quiet_level`, so that large corrections wait for their deadlines. `set_quiet_level` raises or lowers it between two blocks. From the next frame, every tap judges its passage by the new level, including the sound that's already on its way to the tower. Targets, deadlines, glides and remembered readings are left alone, and so is a crossfade that has begun.

So a level that's over the music, even for one block as a knob goes past, lets every waiting tap begin its crossfade. Turning it back doesn't stop them.

## Calls
| Call | What it does |
|-|-|
| `DelayLine.for_towers(towers, celsius, settings)` | Makes a line with a tap for each tower. `settings` may be left out. |
| `DelayLine(delays, settings)` | Makes one from delays in samples, which may have fractions. |
| `process(mix, edit out)` | Plays a block of any size. `out` has to hold `tap_count()` such blocks, one after another. |
| `follow(towers, reading, deadline)` | Takes one raw weather reading, and keeps the towers in time. It needs a tower for each tap. |
| `forget_readings()` | Empties the memory of readings, and moves nothing. |
| `align(towers, celsius, deadline)` | Starts moving every tap to its tower's delay in dry, still air at this temperature. It needs a tower for each tap. |
| `move(tap, samples, deadline)` | Starts moving one tap. Here and in `follow` and `align`, the deadline is 30 s if it's left out. |
| `set_quiet_level(level)` | Sets the quiet level, from the next frame until it's set again. A negative one is refused, as the setting would be. |
| `quiet_level()` | The quiet level that the line has now. |
| `delay(tap)`, `target(tap)` | Where a tap is and where it's going, in samples. |
| `motion(tap)` | `:steady`, `:gliding`, `:waiting` or `:crossfading`. |

A bad setting, tower, reading or delay fails with a `Problem`. A tap that doesn't exist, or an `out` or `towers` of the wrong size, is the caller's bug, and panics.

| Setting | Default | Meaning |
|-|-|-|
| `sample_rate` | 48,000 | Frames in a second. |
| `longest_delay` | 2 s | A delay can be from one sample up to this. It takes 16 bytes a sample, and can be up to 2^24 samples. |
| `glide_ppm` | 250 | The fastest glide, in samples for each million frames, from 1 to 999,999. 250 takes 4 s for each millisecond, and bends the pitch by under half a cent. |
| `largest_glide` | 2 ms | A correction of more than this is large. |
| `crossfade` | 50 ms | How long a full crossfade takes, from one sample to 2^24. This takes 16 bytes a sample too. |
| `quiet_level` | -40 dBFS | The largest sample that counts as quiet, from 0 to 2,147,483,647. The default is 21,474,836. |
| `memory` | 61 | How many readings `follow` remembers. It has to be odd, from 1 to 255. |
| `tolerance` | 0.5 ms | How far `follow` lets a target be from its middle delay. It can be 0, and isn't rounded to frames. |

A near tower can't see a full crossfade ahead. So a crossfade that begins before its deadline has no more frames than there are whole samples in the shorter of its old and new delays. One that begins at or after its deadline keeps its full length.

Between samples, a tap uses a four-point cubic in fixed point. At worst, halfway between two samples at 48 kHz, that loses 0.5 dB at 10 kHz and 2.5 dB at 15 kHz. NOTES.md has the finer rules.

## Speed
bench/main.stet times 64 towers at 96 kHz, in blocks of 128 frames. On one core of a Xeon with AVX2:

| All 64 taps are | Time for each sample | Share of the core |
|-|-|-|
| Steady, at whole samples | 0.2 ns | 0.1% |
| Steady, between samples | 0.9 ns | 0.6% |
| Gliding | 1.5 ns | 0.9% |
| Crossfading | 2.3 ns | 1.4% |

With 64 towers and 255 readings, a call of `follow` takes about 0.17 ms, and 99% take under 0.35 ms. That's an eighth to a quarter of one such block, so leave room for it, and pass at most one reading between two blocks.

On the default settings, `set_quiet_level` takes about 0.16 ms, and 99% of calls take under 0.4 ms. A block of 128 frames lasts 2.7 ms there. If a knob sends several levels between two blocks, pass just the last. The level that the line already has costs next to nothing. A new one goes over every sample of `longest_delay` and `crossfade`, however many towers there are. So it takes twice as long at 96 kHz, and 0.1 s if both are at their limits, which is too long for a live block.

## What's proved
These hold for every sample rate, setting, number of towers and size of block, however long the show runs.

- **Exact taps.** A steady tap at a whole-sample delay plays the mix bit for bit, whatever the other taps do. `follow` puts towers on whole samples, but `for_towers` and `align` nearly always leave them between two.
- **No stale sound.** Every sample that a tap plays is made from the mix at that tap's delay, or from the silence before the mix. None comes from sound that's overwritten or still to come.
- **Glides.** A correction of up to `largest_glide` moves toward its target and never past it, and begins no crossfade. Once any earlier crossfade has ended, it goes at `glide_ppm`, rounded down to 2^-28 of a sample in each frame, and never faster.
- **Deadlines.** A larger correction never glides. Its crossfade begins at the first quiet passage that reaches the tower, or at the stated deadline if that's sooner. An earlier crossfade has to end first. A passage has to be as long as a full crossfade and the jump together, plus three samples. A new large correction can't put the deadline off, but a small one cancels it.
- **Quiet.** A crossfade that begins before its deadline never plays, skips or repeats a loud sample of the mix, however near the tower is, and whatever the band does next. Loud means over the quiet level at the moment that the crossfade began.
- **A new level.** `set_quiet_level` changes the level that `quiet_level()` gives and the taps judge by, and no other setting, tap or reading. From the next frame, the rules above hold for the new level, even of sound that arrived before the call. Setting the level that a line already has changes nothing at all. Setting it before the first block is the same as making the line with that level.
- **Lengths.** A crossfade lasts as long as the `crossfade` setting says. But one that begins before its deadline is cut to the shorter of its two delays, in whole samples, if that's less. Once it has begun, no `move`, `align`, `follow` or `set_quiet_level` changes its length or its two delays.
- **The sound.** Rounding errors are under a quarter of a 24-bit sample's last bit, which is 256 in an `i32`. Between samples, a tap is within 49 of the exact four-point cubic (Catmull-Rom), clipped at full scale. A crossfade of any length is within 9 of a straight fade between its two sides.
- **Blocks.** Cutting a block in two changes no bit of the output, and no tap's motion.
- **Towers.** `for_towers` and `align` give each tap its own tower's distance divided by the speed of sound in dry, still air, plus its offset. That speed is 331.3 m/s at 0 °C, and goes as the square root of the absolute temperature. `align` gives each tap the stated deadline, as `move` does, and `move` leaves the other taps alone.
- **The memory.** It holds just the latest readings that `follow` accepted since the line was made or `forget_readings` was called. No other call changes it. `forget_readings` moves nothing, and nor does `follow` until the memory is full.
- **Following.** Once an accepted reading leaves the memory full, every tap whose rounded middle delay is in range has a target that's a whole sample, within `tolerance` of its middle delay, or half a sample if that's more. Of those, one whose target was already a whole sample within `tolerance` is left just as it was. The rest are sent to the nearest whole sample as by `move`, so they still have to glide or crossfade there.
- **A tower that's out of range.** `follow` never changes a tap whose rounded middle delay is out of range. Unless the reading is refused, it reports the first such tap, and if there's none it succeeds. So long as their distances and bearings aren't refused, the other towers make no difference to what `follow` does to a tap, or to which readings it remembers.
- **Strays.** While most of a full memory is good readings, `follow` sends no tower more than half a sample outside the delays that the good ones give, whatever the rest say.
- **Refusals.** Making a line, `move` and `align` succeed just when the settings, temperature, distances and delays are in range. `follow` is refused in just the two cases under "Following a weather station", and never gives `:delay_out_of_range` for those. `set_quiet_level` is refused just when the level is negative, and names that setting. Any of these calls that's refused changes nothing.
- **Real time.** `process`, `move`, `align`, `follow`, `forget_readings`, `set_quiet_level` and `quiet_level` never allocate or free heap memory. `process`, `follow` and `set_quiet_level` always end, and nothing panics except on the caller's bugs above.

Where the proofs stop:
- A tower's delay is its formula in floating point. Converting a delay to or from fixed point is proved to within 2e-8 of a sample, so what happens closer than that to a limit is only tested. So is that a whole number converts exactly, though the test tries them all.
- The rules for `follow` take the code's word for the speed of sound in each reading's air. That it matches the formula for humidity and wind is only tested. Temperatures are compared to a billionth of a degree.
- `follow` converts each reading's delay, and the tolerance, to fixed point. That's proved from 0 to a billion samples, and only tested outside that. So it's only tested that `follow` takes a longer delay to be out of range, or a negative one, such as a near tower with a negative `offset` can have.
- Quiet is judged on the samples of the mix. The curve between quiet samples can peak a quarter higher than `quiet_level`, in a crossfade or out of one.
- The compiler checks allocation in this package's native build. To check it in your own program, claim it as the example does. A JavaScript build isn't checked, and its inner loops use BigInts, so expect it to allocate.
- The rules for each frame are in rules/motion.stet and rules/sound.stet, and `process` is proved to follow them. Whether they're the right rules for a show is for a listener to judge.

## What's checked at run time
That a tap exists, and that `out` and `towers` are the right size. A program that says `must not panic` can be released if it rules those out itself, as by testing `tap_count()` before the call.

## What's only tested
- The defaults in the tables above.
- Which `Problem` a refusal gives, except for `set_quiet_level`, and its message.
- That the speed of sound matches the published table for dry air.
- The effect of humidity and wind on that speed.
- That while the memory is filling, the median of an even number of delays is halfway between the middle two. It's proved to be somewhere between them.
- The losses at 10 and 15 kHz.
- That a new line already has all its pages of memory. bench/paging.stet checks that on Linux, and is run by hand. The package doesn't lock them, so the system may still swap them out.

As a check on the rules themselves, random shows are compared with a plain floating-point model, to a quarter of a 24-bit sample's last bit. They run at 1 to 192 kHz, with `move` and `align`, and one evening runs on the default settings. Others turn the quiet level as they go, or run `follow` beside a plain memory, in drawn weather with strays, or beside a line of its own for each tower. One script runs the longest ring, a new level on it, 64 towers and the largest memory, another proves and runs the example above, and a third releases a program that makes every call and says `must not panic`.

The speeds aren't checked by any test. It hasn't been run on a real sound system, and nobody has listened to it.
