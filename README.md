# towerdelay
At a festival, a loudspeaker tower far down the field has to play late, to match the sound that travels from the stage. This package takes the mix, and gives you a delayed copy for each tower. It writes the mix into one ring, and each tower reads that through its own *tap*. As the weather changes the speed of sound, each tap moves quietly to its new delay.

It hasn't been run on a real sound system, and nobody has listened to it.

## Keeping towers in time
Make a program, and add the package to it.

```sh
stet new show tool empty
cd show
stet add PATH/TO/THIS/FOLDER festival/towerdelay
```

Put this in src/main.stet. `stet run` then prints `gliding, waiting`: the near tower is gliding to its new delay, and the far one is waiting to crossfade to it.

```stet
import festival/towerdelay { DelayLine, Problem, Reading, Tower }

const towers = [Tower { meters: 60.0 }, Tower { meters: 140.0, offset: 10ms, bearing: 30.0 }]

// Call this on the audio thread for each block, with the weather station's reading if it's new.
fn play_block(edit line: DelayLine, mix: [i32], edit out: [i32], reading: Reading?) -> Problem? {
  claim never allocates
  claim never frees

  line.process(mix, edit out)

  // After `:delay_out_of_range`, the other towers have still followed. Any other problem changes
  // nothing. Don't log it here, since that allocates and can block.
  if reading is some(weather) {
    line.follow(towers, weather, deadline: 20s) catch problem { return problem }
  }

  none
}

fn main() {
  var line = DelayLine.for_towers(towers, celsius: 31.0)

  // The first tower's part is out[..128], and the second's is out[128..].
  var mix = [i32(0); 128], out = [i32(0); 2 * 128]
  reading = Reading { celsius: 27.5, humidity: 85.0, wind_speed: 3.0, wind_bearing: 45.0 }

  // Nothing moves until the line has 61 readings.
  for _ in 0..61 {
    reported = play_block(edit line, mix, edit out, reading)

    // A real program passes this to another thread to report.
    if reported is some(problem) { Log.line("{problem}") }
  }

  (near, far) = (line.motion(0), line.motion(1))
  Console.print("{near.name}, {far.name}")  // gliding, waiting
}
```

Samples are `i32`s that use the whole range, so shift 24-bit audio left by 8. A line has one owner, so once the show begins, make every call on the audio thread, between blocks.

For a longer example, demo/main.stet follows three towers through a cooling evening, with a stray reading and a failed sensor. Build it with `stet build demo/main.stet -o tmp/demo`, and run `tmp/demo`.

## Calls and settings
| Call | What it does |
|-|-|
| `DelayLine.for_towers(towers, celsius, settings)` | Makes a line with a tap for each tower. `settings` may be left out. |
| `DelayLine(delays, settings)` | Makes one from delays in samples, which may have fractions. |
| `process(mix, edit out)` | Plays a block of any size. `out` has to hold `tap_count()` such blocks, one after another. |
| `follow(towers, reading, deadline)` | Takes one raw weather reading, and keeps the towers in time. |
| `forget_readings()` | Empties the memory of readings, and moves nothing. |
| `align(towers, celsius, deadline)` | Starts moving every tap to its tower's delay at this temperature. If any delay is out of range, it moves none. |
| `move(tap, samples, deadline)` | Starts moving one tap. |
| `set_quiet_level(level)`, `quiet_level()` | Change and read that setting during the show. |
| `delay(tap)`, `target(tap)` | Say where a tap is and where it's going, in samples. |
| `motion(tap)` | Says whether it's `:steady`, `:gliding`, `:waiting` or `:crossfading`. |

A deadline is 30 s if it's left out. A bad setting, tower, reading or delay fails with a `Problem`. A tap that doesn't exist, an `out` of the wrong size, or `towers` without just one for each tap is the caller's bug, which is checked at run time and panics. A program that says `must not panic` can be released if it rules those out, as by testing `tap_count()` before the call.

| Setting | Default | Meaning |
|-|-|-|
| `sample_rate` | 48,000 | Frames in a second. |
| `longest_delay` | 2 s | A delay is in range from one sample up to this. It takes 16 bytes a sample, and can be up to 2^24 samples. |
| `glide_ppm` | 250 | The speed of a glide, in samples for each million frames, from 1 to 999,999. 250 takes 4 s for each millisecond, and bends the pitch by under half a cent. |
| `largest_glide` | 2 ms | A correction of more than this is large. |
| `crossfade` | 50 ms | How long a full crossfade takes, from one sample to 2^24. This takes 16 bytes a sample too. |
| `quiet_level` | -40 dBFS | The largest sample that counts as quiet, from 0 to 2,147,483,647. The default is 21,474,836. |
| `memory` | 61 | How many readings `follow` remembers. It has to be odd, from 1 to 255. |
| `tolerance` | 0.5 ms | How far `follow` lets a target be from where it belongs. It can be 0. |

## How a tap moves
A small correction glides toward its target at `glide_ppm`, and never past it. A large one waits, and then crossfades. Its crossfade begins at the first quiet passage that reaches the tower, or at the deadline if that's sooner. A passage has to be as long as a full crossfade and the jump together, plus three samples. A new large correction can't put the deadline off, but a small one cancels the wait. Either kind lets an earlier crossfade end first.

A near tower can't see a full crossfade ahead. So one that begins before its deadline is cut to the shorter of its two delays, in whole samples, if that's less than `crossfade`. Once a crossfade has begun, no call changes its length or its two delays.

A crowd can keep the gaps between songs over the quiet level, so that corrections wait for their deadlines. If you set a new level, every tap judges its passage by that from the next frame, including the sound that's already on its way to the tower.

- **A crossfade at its deadline can briefly cancel the bass.** In one trial, a 10 ms jump took a 50 Hz tone down to 7% of its level halfway through.
- **A quiet level that's over the music lets every waiting tap begin its crossfade,** even if it's there for just one block as a knob goes past. Turning it back doesn't stop them.
- **A tap between two samples loses some treble.** At worst, halfway between them at 48 kHz, it loses 0.5 dB at 10 kHz and 2.5 dB at 15 kHz. `follow` puts taps on whole samples, but `for_towers` and `align` nearly always leave them between two.

## How towers follow the weather
A `Reading` has `celsius` (-90 to 60), a relative `humidity` (0 to 100%), a `wind_speed` (0 to 40 m/s) and the `wind_bearing` that the wind blows from. A tower's `bearing` is its direction from the stage. Bearings are from 0 to 360 degrees, and all of these but `celsius` are 0 if left out.

A tower's delay is its distance divided by the speed of sound, plus its `offset`. In dry, still air that speed is 331.3 m/s at 0 °C, and goes as the square root of the absolute temperature. `follow` uses the dry speed × (1 + 0.16 v) − `wind_speed` × cos(`wind_bearing` − `bearing`), where v = `humidity`/100 × 0.00603 × e^(17.62 `celsius` / (243.12 + `celsius`)).

The line remembers the latest readings that it accepted, and they move nothing until that memory is full. Each of them gives a delay to each tower, as it's described in this call, and their median is the tower's *middle delay*. A tap whose target is a whole sample within `tolerance` of that is left alone, and so is its deadline. Any other is moved to the nearest whole sample, halves up, as by `move`.

`follow` refuses a reading, and doesn't remember it, in just two cases:
- One of its values, or a tower's distance or bearing, is out of range or isn't a number.
- The memory is full, and the temperature is more than 10 °C from the median of those remembered. That's `:failed_sensor`. Temperatures are compared to a billionth of a degree.

If a tower's rounded middle delay, counting this reading, is out of range, its tap is left just as it was until a reading brings it back. `follow` fails with `:delay_out_of_range` for the first such tap, even while the memory fills. **That isn't a refusal: the reading is remembered, and the other towers have followed.** So don't give that reading again.

- **Give a live sensor's readings to `follow`, and not to `align`.** `align` believes any temperature in range, however sudden, so one stray can move a tower or cancel its wait. A failed sensor's 0 on a 30 °C night makes a 200 m tower 31 ms late.
- **`for_towers` and `align` take the air to be dry and still.** On a humid tropical night sound is about 0.5% faster, which is 1.4 ms for each 100 m.
- **`follow` undoes a trim by ear, without warning.** It treats a target that you set with `move` like any other. A lasting trim goes in the tower's `offset`.
- **Whatever has most of the memory is believed.** That goes for a sensor that's wrong from the start, or by 10 °C or less, and for a wrong humidity or wind that's in range. A real change isn't followed until then either, which by default takes 31 readings.
- **A good sensor can be taken for a failed one.** That happens if the air only cools, or only warms, by more than 10 °C within (`memory` + 1) / 2 readings. A steady change of over 20 / (`memory` + 1) °C a reading is enough, which is about 0.32 °C by default, 1.67 °C with a memory of 11, and 0.08 °C with 255.
- **A slow station wants a shorter memory,** though that outvotes fewer strays. If it reports each minute, a thunderstorm that cools the air by 0.33 °C a minute is refused from the 31st reading on by default, and followed with a memory of 11.
- **Refusals go on** until the air is back within 10 °C of the old median, or you call `forget_readings`. That goes for a mended sensor too, if it was that far out from the start. **Check the sensor before you empty the memory,** since a dead one would then be believed.

NOTES.md has the finer rules.

## Speed
bench/main.stet times 64 towers at 96 kHz, in blocks of 128 frames. These times are from one core of a Xeon with AVX2, and no test checks them.

| All 64 taps are | Time for each sample | Share of the core |
|-|-|-|
| Steady, at whole samples | 0.2 ns | 0.1% |
| Steady, between samples | 0.9 ns | 0.6% |
| Gliding | 1.5 ns | 0.9% |
| Crossfading | 2.3 ns | 1.4% |

- With 64 towers and 255 readings, `follow` takes about 0.17 ms, and 99% of calls take under 0.35 ms. That's an eighth to a quarter of one such block, so leave room for it, and pass at most one reading between two blocks.
- On the default settings, a new quiet level takes about 0.16 ms, and 99% take under 0.4 ms, where a block of 128 frames lasts 2.7 ms. If a knob sends several between two blocks, pass just the last. The level that the line already has costs next to nothing.
- A new level goes over every sample of `longest_delay` and `crossfade`, however many towers there are. So it takes twice as long at 96 kHz, and 0.1 s if both are at their limits, which is too long for a live block.
- **A JavaScript build can be slower than real time.** With 24 taps crossfading at 48 kHz, 2 s of sound took 2.4 to 3.6 s. Its inner loops use BigInts, so expect it to allocate too.

## What's proved
These hold for every sample rate, setting, number of towers and size of block, however long the show runs.

- A steady tap at a whole-sample delay plays the mix bit for bit, whatever the other taps do.
- Every sample that a tap plays is made from the mix at that tap's delay, or from the silence before the mix. None comes from sound that's overwritten or still to come.
- Taps glide, wait and crossfade as the first three paragraphs of "How a tap moves" say. A glide's step is rounded down to 2^-28 of a sample.
- A crossfade that begins before its deadline never plays, skips or repeats a sample over the quiet level that the line had as it began, however near the tower is, and whatever the band does next. That's judged on the samples of the mix, and the curve between quiet ones can peak a quarter higher.
- Between samples, a tap is within 49 of the exact four-point cubic (Catmull-Rom), clipped at full scale. A crossfade is within 9 of a straight fade between its two sides. Together that's under a quarter of a 24-bit sample's last bit, which is 256 in an `i32`.
- Cutting a block in two changes no bit of the output, and no tap's motion.
- `for_towers` and `align` give each tap its own tower's delay in dry, still air. `align` and `move` give the stated deadline, and `move` leaves the other taps alone.
- `set_quiet_level` changes no other setting, tap or reading. Setting the level that a line already has changes nothing, and setting one before the first block is the same as making the line with it.
- Given each reading's delays, `follow` remembers, moves, refuses and reports as "How towers follow the weather" says, up to its list of warnings. Only it and `forget_readings` change the memory. So once an accepted reading leaves the memory full, each tap that's in range has a target within `tolerance` of its middle delay, or half a sample if that's more.
- So long as their distances and bearings aren't refused, the other towers make no difference to what `follow` does to a tap, or to which readings it remembers.
- While most of a full memory is good readings, `follow` sends no tower more than half a sample outside the delays that the good ones give, whatever the rest say.
- Making a line, `move`, `align` and `set_quiet_level` succeed just when the settings, temperature, distances, delays and level are in range. A call that's refused changes nothing.
- Nothing panics, except on the caller's bugs above, and `process`, `follow` and `set_quiet_level` always end.
- Those three, `move`, `align`, `forget_readings` and `quiet_level` never allocate or free heap memory in this package's native build. To check that in your own program, claim it as the example does.

The rules for each frame are in rules/motion.stet and rules/sound.stet, and `process` is proved to follow them. Whether they're the right rules for a show is for a listener to judge.

## What's only tested
- The tests check the defaults, the losses of treble, how fast a change is taken for a failed sensor, and each `Problem`'s message. They also check which problem a refusal gives, which is proved just for `set_quiet_level`.
- The speed of sound is compared with the published table for dry air. The effect of humidity and wind is only tested, and the proofs about `follow` take the code's word for it.
- A tower's delay is worked out in floating point, and its conversion to or from fixed point is proved to within 2e-8 of a sample. What happens closer than that to a limit is only tested. So is that a whole number converts exactly, though the test tries them all.
- `follow`'s conversions, of each delay and of the tolerance, are proved from 0 to a billion samples. So it's only tested that a longer delay is out of range, or a negative one, such as a near tower with a negative `offset` can have.
- While the memory is filling, the median of an even number of delays is halfway between the middle two. It's only proved to be somewhere between them.
- A new line already has all its pages of memory, which bench/paging.stet checks when it's run by hand on Linux. The package doesn't lock them, so the system may still swap them out.

As a check on the rules themselves, random shows at 1 to 192 kHz are compared with a plain floating-point model, to a quarter of a 24-bit sample's last bit. They move taps, turn the quiet level, and follow drawn weather with strays. The scripts in test/ run the largest ring and memory and 64 towers, run the example above, and release a program that makes every call and says `must not panic`.

To check it all, run `stet prove --thorough` and `stet test --thorough --scripts`.
