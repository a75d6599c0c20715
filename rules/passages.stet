// What a quiet passage is. Only claims use this.
import ./sound { sample_at }

// No sample from the frame `first` to the frame `last` is further from 0 than `level`.
pub spec fn is_quiet(mix: [i32], first: Int, last: Int, level: Int) -> Bool {
  every frame in first..last + 1 { sample_at(mix, frame).abs() <= level }
}

const longest_run = (1 << 31) - 1

// How many quiet frames in a row end with this one. The silence before the mix is endless.
pub spec fn quiet_run(mix: [i32], frame: Int, level: Int) -> Int {
  decreases frame + 1
  claim 0 <= result <= longest_run

  if frame < 0 { return longest_run }
  if sample_at(mix, frame).abs() > level { return 0 }
  min(quiet_run(mix, frame - 1, level) + 1, longest_run)
}

// `run` is the run of this frame, so far as the `seen` frames that end with it can tell.
pub spec fn counts_run(run: Int, mix: [i32], frame: Int, level: Int, seen: Int) -> Bool {
  min(run, seen) == min(quiet_run(mix, frame, level), seen)
}

// `runs` has the run of each frame up to `last`, which is right for any passage that begins within
// those frames.
pub spec fn holds_runs(runs: [i32], mix: [i32], last: Int, level: Int) -> Bool {
  every i in 0..runs.size {
    counts_run(runs[i], mix, last + 1 - runs.size + i, level, i + 1)
  }
}

// Where a chunk starts in the mix, and how many frames before it have been counted.
pub spec data Place { mix: List<i32>, start: Int, seen: Int }

// One number is enough to judge a passage of any length.
pub proof fn run_shows_quiet(mix: [i32], first: Int, last: Int, level: Int) {
  require level >= 0 and 0 <= last - first + 1 <= longest_run
  claim is_quiet(mix, first, last, level) == (quiet_run(mix, last, level) >= last - first + 1)
  decreases last - first + 1

  if first <= last { run_shows_quiet(mix, first, last - 1, level) }
}

pub proof fn run_ignores_later_sound(mix: [i32], later: [i32], frame: Int, level: Int) {
  require frame < mix.size
  claim quiet_run(mix + later, frame, level) == quiet_run(mix, frame, level)
  decreases frame + 1

  if frame >= 0 { run_ignores_later_sound(mix, later, frame - 1, level) }
}
