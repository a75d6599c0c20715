// Towers that are too near to see a full crossfade ahead, on the default settings at 48 kHz.
import towerdelay { DelayLine, Settings }
import ./helpers { delayed, hold, noise, play_in_blocks, silence }

const loud = i32.max_value()

// A line in the middle of loud music.
fn busy_line(delays: [F64], settings: Settings = Settings {}) -> DelayLine {
  var line = DelayLine(delays, settings)
  hold(edit line, loud, 30_000)
  line
}

test "a near tower's crossfade is over before the band comes back" {
  (from, to) = each((480, 624), (624, 480))
  var line = busy_line([F64(from)])
  line.move(0, F64(to))
  mix = silence(2592) + noise(4000)
  played = play_in_blocks(edit line, mix, each(1, 128, mix.size))[0]
  expect played[2546..2546 + 480] == silence(480)
  expect played[2546 + 480..] == delayed(mix, to)[2546 + 480..]
}
