# towerdelay
A multi-tap delay ring that keeps distant loudspeaker towers in time with the stage. You write the mix in, and get a delayed copy for each tower. As the air cools and sound slows down, each tower follows: by a slow glide if the correction is small, and by a crossfade in a quiet moment if it's large.

Add it to a program with `stet add PATH/TO/THIS/FOLDER festival/towerdelay`.

```stet
import festival/towerdelay { DelayLine, Tower }

fn main() {
  towers = [Tower { meters: 60.0 }, Tower { meters: 140.0, offset: 10ms }]
  var line = DelayLine.for_towers(towers, celsius: 31.0)
  var mix = [i32(0); 128], out = [i32(0); 2 * 128]

  // For each block of audio. The first tower's part is out[..128], and the second's is out[128..].
  line.process(mix, edit out)

  // Between blocks, whenever the thermometer reports. A bad reading changes nothing.
  line.align(towers, celsius: 27.5, deadline: 20s) catch problem { Log.line("{problem}") }

  Console.print("{line.motion(0).name}, {line.motion(1).name}")  // gliding, waiting
}
```

Samples are `i32`s that use the whole range, so shift 24-bit audio left by 8. A line has one owner, so call `align` on the audio thread, between blocks.

demo/main.stet follows three towers through a cooling evening. Build it with `stet build demo/main.stet -o tmp/demo`, and run `tmp/demo`.

## Calls
| Call | What it does |
|-|-|
| `DelayLine.for_towers(towers, celsius, settings)` | Makes a line with a tap for each tower. `settings` may be left out. |
| `DelayLine(delays, settings)` | Makes one from delays in samples, which may have fractions. |
| `process(mix, edit out)` | Plays a block of any size. `out` has to hold `tap_count()` such blocks, one after another. |
| `align(towers, celsius, deadline)` | Starts moving every tap to its tower's delay at this temperature. It needs a tower for each tap. |
| `move(tap, samples, deadline)` | Starts moving one tap. In both calls the deadline is 30 s if it's left out. |
| `delay(tap)`, `target(tap)` | Where a tap is and where it's going, in samples. |
| `motion(tap)` | `:steady`, `:gliding`, `:waiting` or `:crossfading`. |

A bad setting, distance, temperature or delay fails with a `Problem`. A tap that doesn't exist, or an `out` or `towers` of the wrong size, is the caller's bug, and panics.

| Setting | Default | Meaning |
|-|-|-|
| `sample_rate` | 48,000 | Frames in a second. |
| `longest_delay` | 2 s | A delay can be from one sample up to this. It takes 16 bytes a sample, and can be up to 2^24 samples. |
| `glide_ppm` | 250 | The fastest glide, in samples for each million frames. 250 takes 4 s for each millisecond, and bends the pitch by under half a cent. |
| `largest_glide` | 2 ms | A correction of more than this is large. |
| `crossfade` | 50 ms | How long a crossfade takes, from one sample to 2^24. |
| `quiet_level` | -40 dBFS | The largest sample that counts as quiet. |

Between samples, a tap uses a four-point cubic in fixed point. At worst, halfway between two samples at 48 kHz, that loses 0.5 dB at 10 kHz and 2.5 dB at 15 kHz. NOTES.md has the finer rules.

## Speed
bench/main.stet times 64 towers at 96 kHz, in blocks of 128 frames. On one core of a Xeon with AVX2:

| All 64 taps are | Time for each sample | Share of the core |
|-|-|-|
| Steady, at whole samples | 0.2 ns | 0.1% |
| Steady, between samples | 0.9 ns | 0.6% |
| Gliding | 1.5 ns | 0.9% |
| Crossfading | 2.3 ns | 1.4% |

## What's proved
- A steady tap at a whole-sample delay plays the mix bit for bit, in blocks of any size, whatever the other taps do.
- No tap reads overwritten or unwritten sound. The ring starts as silence and always holds just the newest samples, and every read is inside it.
- Each step that's planned for a glide is within the line's limit, toward the target and never past it. Only small corrections glide.
- A crossfade is planned just when a large correction's countdown has run out, or the record of quiet frames shows a long enough passage. No wait runs past the countdown, and a new reading can't lengthen it.
- A `move` or an `align` that's refused changes nothing.
- `process`, `move` and `align` never allocate or free memory. `process` always ends, and nothing panics except on the caller's bugs above.

## What's only tested
- The sound of fractional delays, glides and crossfades, that it follows the plan, and that quiet frames are recorded correctly. Random shows are compared with a plain floating-point model, to a quarter of a 24-bit sample's last bit.
- That the size of the blocks makes no difference to a moving tap's output.
- The speed of sound, and the conversion of distances, settings and deadlines to samples.

It hasn't been run on a real sound system, and nobody has listened to it.
