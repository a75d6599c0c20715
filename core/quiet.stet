// Keeps track of the quiet passages in the mix.
import ./playback { chunk_frames }
import ./ring { Capacity, Ring }

// Counting stops here, far beyond the longest passage that a tap can ask for.
const endless = i32.max_value()

// For each frame in the sound's ring, `runs` has how many quiet frames in a row end there. So a tap
// can judge a passage of any length by looking at one number.
pub type QuietRuns { level: i32, runs: Ring } where runs.capacity >= chunk_frames

// The silence before the mix begins counts as quiet.
pub fn QuietRuns.new(capacity: Capacity, level: i32) -> QuietRuns {
  require capacity >= chunk_frames

  QuietRuns { level, runs: Ring(capacity, endless) }
}

// The runs of the newest frames, oldest first.
pub fn QuietRuns.recent(self) -> [i32] { @runs.recent() }

pub fn QuietRuns.listen(edit self, chunk: [i32]) {
  require chunk.size <= chunk_frames
  claim @recent().size == (old self).recent().size

  var counts = [i32(0); chunk_frames], run = Int(@recent()[@runs.capacity - 1])
  for k, sample in chunk {
    run = if Int(sample).abs() <= @level { min(run + 1, endless) } else { 0 }
    counts[k] = i32(run)
  }

  @runs.write(counts[..chunk.size])
}
