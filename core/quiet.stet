// Keeps track of the quiet passages in the mix.
import ./playback { chunk_frames }
import ./ring { Capacity, Ring }
import ../rules/passages { holds_runs, quiet_run, run_ignores_later_sound }

// Counting stops here, far beyond the longest passage that a tap can ask for.
const endless = i32.max_value()

// For each frame in the sound's ring, `runs` has how many quiet frames in a row end there. So a tap
// can judge a passage of any length by looking at one number.
pub type QuietRuns {
  pub readonly level: i32,
  runs: Ring,
  pub readonly heard: ProofOnly<List<i32>> = proof_only([]),
} where runs.capacity >= chunk_frames
  claim holds_runs(@runs.recent(), @heard, @heard.size - 1, @level)

// The silence before the mix begins counts as quiet.
pub fn QuietRuns.new(capacity: Capacity, level: i32) -> QuietRuns {
  require capacity >= chunk_frames
  claim result.level == level and result.heard.size == 0 and result.recent().size == capacity

  QuietRuns { level, runs: Ring(capacity, endless) }
}

// The runs of the newest frames, oldest first.
pub fn QuietRuns.recent(self) -> [i32] {
  claim holds_runs(result, @heard, @heard.size - 1, @level)

  @runs.recent()
}

pub fn QuietRuns.listen(edit self, chunk: [i32]) {
  require chunk.size <= chunk_frames
  claim @recent().size == (old self).recent().size
  claim @heard == old @heard + chunk and @level == old @level

  spec start = @heard.size
  spec heard = @heard + chunk

  // A run only looks back, so the new chunk changes none that the ring already holds.
  prove every frame in start - @runs.capacity..start {
    quiet_run(heard, frame, @level) == quiet_run(@heard, frame, @level)
  } by {
    run_ignores_later_sound(@heard, chunk, frame, @level)
  }

  _ = count(edit @runs, chunk, @level, @recent()[@runs.capacity - 1])
  @heard = proof_only(@heard + chunk)
}

// Counts every run again, from the sound's ring. What came before that is forgotten, and is taken
// to be quiet. So no passage that a tap asks about may begin before the ring does.
pub fn QuietRuns.set_level(edit self, level: i32, sound: [i32]) {
  require sound.size == @recent().size
  claim @recent().size == (old self).recent().size
  claim @heard == old @heard and @level == level

  @level = level
  var run = endless
  for start in 0..sound.size by chunk_frames {
    run = count(edit @runs, sound[start..min(start + chunk_frames, sound.size)], level, run)
  }
}

// Adds the run of each frame in a chunk that follows `earlier` quiet frames, and returns the last.
fn count(edit runs: Ring, chunk: [i32], level: i32, earlier: i32) -> i32 {
  require chunk.size <= chunk_frames <= runs.capacity

  var counts = [i32(0); chunk_frames], run = Int(earlier)
  for k, sample in chunk {
    run = if Int(sample).abs() <= level { min(run + 1, endless) } else { 0 }
    counts[k] = i32(run)
  }

  runs.write(counts[..chunk.size])
  i32(run)
}
