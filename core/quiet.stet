// Keeps track of the quiet passages in the mix.
import ./playback { chunk_frames }
import ./ring { Capacity, Ring }
import ../rules/passages { Place, counts_run, holds_runs, quiet_run, run_ignores_later_sound }
import ../rules/sound { holds_newest, sample_at }

// Counting stops here, far beyond the longest passage that a tap can ask for.
const endless = i32.max_value()

// For each frame in the sound's ring, `runs` has how many quiet frames in a row end there. So a tap
// can judge any passage in that ring by looking at one number.
pub type QuietRuns {
  pub readonly level: i32,
  runs: Ring,
  pub readonly heard: ProofOnly<List<i32>> = proof_only([]),
} where runs.capacity >= chunk_frames
  claim @level >= 0 and holds_runs(@runs.recent(), @heard, @heard.size - 1, @level)

// The silence before the mix begins counts as quiet.
pub fn QuietRuns.new(capacity: Capacity, level: i32) -> QuietRuns {
  require capacity >= chunk_frames and level >= 0
  claim result.level == level and result.heard.size == 0 and result.recent().size == capacity

  QuietRuns { level, runs: Ring(capacity, endless) }
}

// The runs of the newest frames, oldest first.
pub fn QuietRuns.recent(self) -> [i32] {
  claim holds_runs(result, @heard, @heard.size - 1, @level)

  @runs.recent()
}

pub fn QuietRuns.listen(edit self, chunk: [i32]) {
  require chunk.size <= chunk_frames
  claim @recent().size == (old self).recent().size
  claim @heard == old @heard + chunk and @level == old @level

  spec start = @heard.size
  spec heard = @heard + chunk

  // A run only looks back, so the new chunk changes none that the ring already holds.
  prove every frame in start - @runs.capacity..start {
    quiet_run(heard, frame, @level) == quiet_run(@heard, frame, @level)
  } by {
    // This lemma says so for one frame.
    run_ignores_later_sound(@heard, chunk, frame, @level)
  }

  spec place = Place { mix: heard, start, seen: @runs.capacity }
  _ = count(edit @runs, chunk, @level, @recent()[@runs.capacity - 1], proof_only(place))
  @heard = proof_only(@heard + chunk)
}

// Counts every run again, from the sound's ring. What came before that is forgotten, and is taken
// to be quiet. So no passage that a tap asks about may begin before the ring does.
pub fn QuietRuns.set_level(edit self, level: i32, sound: [i32]) {
  require sound.size == @recent().size
  proved require level >= 0 and holds_newest(sound, @heard)
  claim @recent().size == (old self).recent().size
  claim @heard == old @heard and @level == level

  spec oldest = @heard.size - sound.size
  var run = endless, done: Size = 0
  while done < sound.size {
    // The new runs push the old ones out, so each is in its place once the last is written.
    invariant every i in 0..done {
      counts_run(@runs.recent()[sound.size - done + i], @heard, oldest + i, level, i + 1)
    }

    end = min(done + chunk_frames, sound.size)
    spec place = Place { mix: @heard, start: oldest + done, seen: done }
    run = count(edit @runs, sound[done..end], level, run, proof_only(place))
    done = end
  }

  @level = level
}

// Adds the run of each frame in a chunk that follows `earlier` quiet frames, and returns the last.
fn count(edit runs: Ring, chunk: [i32], level: i32, earlier: i32, place: ProofOnly<Place>) -> i32 {
  require chunk.size <= chunk_frames <= runs.capacity
  spec mix = place.mix
  spec start = place.start
  spec seen = place.seen
  spec kept = (old runs).capacity - chunk.size
  proved require level >= 0 and seen >= 0 and counts_run(earlier, mix, start - 1, level, seen)
  proved require every k in 0..chunk.size { chunk[k] == sample_at(mix, start + k) }
  claim runs.capacity == old runs.capacity
  claim runs.recent()[..kept] == (old runs).recent()[chunk.size..]
  claim every k in 0..chunk.size {
    counts_run(runs.recent()[kept + k], mix, start + k, level, seen + k + 1)
  }

  claim counts_run(result, mix, start + chunk.size - 1, level, seen + chunk.size)

  var counts = [i32(0); chunk_frames], run = Int(earlier)
  for k, sample in chunk {
    invariant every j in 0..k { counts_run(counts[j], mix, start + j, level, seen + j + 1) }

    run = if Int(sample).abs() <= level { min(run + 1, endless) } else { 0 }
    counts[k] = i32(run)
  }

  runs.write(counts[..chunk.size])
  i32(run)
}
