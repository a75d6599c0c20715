// Checks that a line has all of its memory once it's made. A system hands over a fresh page only
// when it's first written, and `claim never allocates` can't see that.
//
// This counts page faults, so it's for Linux, and is run by hand.
import io
import towerdelay { DelayLine, Reading, Settings, Tower }

const block_frames = 128
const towers = List.filled_by(64, tap => Tower { meters: 10.0 * F64(tap + 1) })

fn page_faults() -> Int {
  (_, after_name) = io.read("/proc/self/stat").utf8_lossy().cut_last(')')
  after_name?.words().get(7)?.to_int() else panic("the tenth field counts minor faults")
}

// Goes once around the ring, with glides and crossfades on the way.
fn faults_in_a_show(longest_delay: Duration) -> Int {
  settings = Settings { longest_delay, memory: 255 }
  var line = DelayLine.for_towers(towers, celsius: 32.0, settings)
  var mix = [i32.max_value(); block_frames], out = List.filled(towers.size * block_frames, i32(1))
  before = page_faults()
  line.set_quiet_level(0)
  line.align(towers, celsius: 22.0, deadline: 1s)
  for _ in 0..settings.memory { line.follow(towers, Reading { celsius: 22.0 }, deadline: 1s) }
  for _ in 0..(longest_delay + 1s).seconds() * settings.sample_rate / block_frames {
    line.process(mix, edit out)
  }

  page_faults() - before
}

fn main() -> u8 {
  // The first show also loads the program's own code and stack.
  _ = faults_in_a_show(2s)

  var total = 0
  for longest_delay in [3s, 30s, 349s] {
    faults = faults_in_a_show(longest_delay)
    Console.print("a ring of {longest_delay}: {faults} page faults during the show")
    total += faults
  }

  if total == 0 { 0 } else { 1 }
}
