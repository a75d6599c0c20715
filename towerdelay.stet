// A multi-tap delay ring that keeps distant loudspeaker towers in time with the stage.
//
// The mix is written into one ring, and each tower reads it through a tap of its own. Samples are
// signed 32-bit numbers that use the whole range, so shift 24-bit audio left by 8.

pub module

import ./core/delay { Delay, from_samples, max_samples, one_sample, to_samples }
import ./core/playback { reach }
import ./core/ring { Ring }

pub data Settings {
  sample_rate: Int = 48_000,

  // This sizes the ring. Sound travels about 340 meters in a second.
  longest_delay: Duration = 2s,
}

pub type Setting = sample_rate | longest_delay

pub type Problem = bad_setting(Setting) | delay_out_of_range(Size)

Problem is Shown {
  fn text(self) -> Text {
    match self {
      :bad_setting(setting) => "the setting {setting.name} is out of range"
      :delay_out_of_range(tap) => "tap {tap} needs a delay between one sample and longest_delay"
    }
  }
}

// A longer block is played in chunks of this many frames. The ring has that much room to spare, so
// writing a chunk never overwrites what the longest tap is about to read.
const chunk_frames = 256

pub type DelayLine { longest: Delay, sound: Ring, taps: List<Delay> }

// Makes a line with a tap for each delay, in samples. This is the only call that allocates.
pub fn DelayLine.new(delays: [F64], settings: Settings = Settings {}) -> DelayLine fails Problem {
  if settings.sample_rate < 1 { fail :bad_setting(:sample_rate) }
  longest_samples =
    frames_in(settings.longest_delay, settings.sample_rate) else fail :bad_setting(:longest_delay)
  if not 1 <= longest_samples <= max_samples { fail :bad_setting(:longest_delay) }
  longest: Delay = longest_samples * one_sample

  var taps = List<Delay>()
  for tap, samples in delays { taps.push(checked_delay(tap, samples, longest)) }
  DelayLine { longest, sound: Ring(reach(longest) + chunk_frames, 0), taps }
}

pub fn DelayLine.tap_count(self) -> Size { @taps.size }

// The delay that a tap is playing at, in samples.
pub fn DelayLine.delay(self, tap: Size) -> F64 {
  require tap < @tap_count()

  to_samples(@taps[tap])
}

// Takes a block of the mix, of any size, and writes a block for each tap, one after another in
// `out`. A tap plays silence until the start of the mix reaches it.
pub fn DelayLine.process(edit self, mix: [i32], edit out: [i32]) {
  require out.size == @tap_count() * mix.size

  for start in 0..mix.size by chunk_frames {
    end = min(start + chunk_frames, mix.size)
    @sound.write(mix[start..end])
    for index, delay in @taps {
      channel = index * mix.size
      playback.steady(@sound.recent(), delay, edit out[channel + start..channel + end])
    }
  }
}

fn checked_delay(tap: Size, samples: F64, longest: Delay) -> Delay fails Problem {
  delay = from_samples(samples) else fail :delay_out_of_range(tap)
  if delay > longest { fail :delay_out_of_range(tap) }
  delay
}

// Rounds down. Returns none if the count doesn't fit in an Int.
fn frames_in(duration: Duration, sample_rate: Int) -> Int? {
  duration.micros().mul_div(sample_rate, 1_000_000, :floor)
}
