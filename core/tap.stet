// Decides where a tap is in each frame. It never touches the sound.
import ./delay { Countdown, Delay, fraction, max_samples, one_sample, whole_samples }
import ../rules/motion { Scene }
import ../rules/passages { holds_runs }
import ../rules/stretches { crossfading, gliding, holding, quiet_takes_its_time }
import ../rules/tap_terms { has_no_fade_over, limits_match, sound_of, state_of }

pub type GlideStep = Int where 0 < it < one_sample
pub type FadeLength = Int where 1 <= it <= max_samples

// A stretch is never empty, so a loop over stretches ends.
pub type StretchLength = Size where it > 0

// The rules that all of a line's taps move by.
pub data Limits {
  // The longest delay that the ring has room for.
  longest: Delay,

  // The most that a delay changes in one frame of a glide, in ticks.
  glide_step: GlideStep,

  // A correction of more ticks than this is large, and is made by a crossfade.
  largest_glide: Size,

  // The frames in a crossfade that isn't shortened.
  fade_length: FadeLength,

  // A target on a whole sample may be this many ticks from where the weather puts it.
  tolerance: Int,
}

pub type Motion = steady | gliding | waiting | crossfading

// A crossfade away from the delay `from`, of which `done` frames have been played.
pub data Fade { from: Delay, done: Size, length: FadeLength } where done < length

// Some frames in which a tap does just one thing. A glide takes its first step before its first
// frame.
pub type Stretch =
  | steady(frames: StretchLength, delay: Delay)
  | glide(frames: StretchLength, from: Delay, step: Int)
  | crossfade(frames: StretchLength, fade: Fade, to: Delay)

pub fn Stretch.frames(self) -> StretchLength {
  match self {
    :steady(frames, _) | :glide(frames, _, _) | :crossfade(frames, _, _) => frames
  }
}

pub type Tap {
  // During a crossfade, this is the delay that's fading in.
  pub readonly delay: Delay,
  pub readonly target: Delay,
  pub readonly fade: Fade? = none,

  // How many more frames a large correction may wait.
  pub readonly due_in: Countdown = 0,
}

pub fn Tap.new(delay: Delay) -> Tap { Tap { delay, target: delay } }

pub fn Tap.motion(self, limits: Limits) -> Motion {
  if @fade is not none { return :crossfading }
  if @is_far(limits) { return :waiting }
  if @delay == @target { :steady } else { :gliding }
}

fn Tap.is_far(self, limits: Limits) -> Bool { (@target - @delay).abs() > limits.largest_glide }

// Whether the target is good enough for this ideal delay, which is in ticks.
pub fn Tap.is_close_to(self, ideal: Int, limits: Limits) -> Bool {
  fraction(@target) == 0 and (i128(@target) - ideal).abs() <= limits.tolerance
}

// A correction that's already waiting keeps its deadline if that's sooner. Otherwise a thermometer
// that reports every second would put it off forever.
pub fn Tap.aim(edit self, target: Delay, deadline: Countdown, limits: Limits) {
  claim @target == target and @delay == old @delay and @fade == old @fade

  // The callers claim `TapState.aimed`, and this guards against a slip in that.
  spec was_far = state_of(old self).gap() > limits.largest_glide
  claim @due_in == if was_far { min(old @due_in, deadline) } else { deadline }

  @due_in = if @is_far(limits) { min(@due_in, deadline) } else { deadline }
  @target = target
}

// Moves the tap on by at least one frame and at most `frames`, and says what it plays in them.
// `quiet_runs` ends with the first of those frames.
pub fn Tap.advance(
  edit self,
  frames: StretchLength,
  limits: Limits,
  quiet_runs: [i32],
  scene: ProofOnly<Scene>,
) -> Stretch {
  require whole_samples(@delay) <= quiet_runs.size
  proved require limits_match(limits, scene.pace)
    and scene.pace.quiet_level >= 0
    and has_no_fade_over(self, limits.fade_length)
  proved require holds_runs(quiet_runs, scene.mix, scene.now, scene.pace.quiet_level)

  // The tap's passage begins within the runs. This spells out `whole_samples`, since calling it
  // here would break an importer's `must not panic`.
  proved require max(@delay, @target) / one_sample + limits.fade_length + 3 <= quiet_runs.size
  spec before = old self
  spec start = state_of(before)
  spec is_free = before.fade is none

  // The stretch is just what the rules give, a frame at a time.
  claim state_of(self) == start.after(scene, result.frames())
  claim every k in 0..result.frames() {
    sound_of(result, k, scene.mix, scene.now + k) == start.after(scene, k).sound(scene.later(k))
  }

  // The rules don't cover these limits, which the audio loop relies on.
  claim result.frames() <= frames and has_no_fade_over(self, limits.fade_length)

  // This guards against a slip in `TapState.sound`. What's played takes up where the tap was, and
  // leaves off where it now is.
  claim match result {
    :steady(_, delay) => delay == before.delay and delay == @delay and is_free and @fade is none
    :glide(steps, from, step) =>
      from == before.delay and from + steps * step == @delay and is_free and @fade is none
    :crossfade(played, fade, to) => to == @delay
      and fade.done + played <= fade.length
      and (if @fade is some(rest) {
        rest.from == fade.from and rest.length == fade.length and rest.done == fade.done + played
      } else {
        fade.done + played == fade.length
      })
      and (if is_free {
        fade.from == before.delay
          and fade.done == 0
          and fade.length == start.next_fade_length(scene.pace)
          and to == @target
      } else {
        before.fade == fade and to == before.delay
      })
  }

  // These guard against a slip in `TapState.entering`. Small corrections glide, and no others do,
  // with no step over the limit. A crossfade begins just when a large one is due or finds quiet.
  spec is_large = start.is_large(scene.pace)
  claim (result is :glide(..)) == (is_free and start.gap() > 0 and not is_large)
  claim if result is :glide(_, _, step) { 0 < step.abs() <= limits.glide_step }
  claim if is_free {
    (result is :crossfade(..)) == (is_large and (start.due_in == 0 or start.finds_quiet(scene)))
  }

  proof quiet_takes_its_time(start, scene, 0)
  stretch: Stretch = if @fade is some(fade) {
    @continue_fade(frames, fade)
  } else if @delay == @target {
    :steady(frames, @delay)
  } else if not @is_far(limits) {
    @glide(frames, limits.glide_step)
  } else {
    wait = min(@due_in, @frames_short_of_quiet(limits.fade_length, quiet_runs))
    if wait > 0 {
      :steady(min(frames, wait), @delay)
    } else {
      @begin_fade(frames, limits.fade_length)
    }
  }

  proof {
    match stretch {
      :steady(held, _) => holding(start, scene, held)
      :glide(steps, _, step) => gliding(start, scene, steps, step)
      :crossfade(played, _, _) => crossfading(start, scene, played)
    }
  }

  @due_in = max(@due_in - stretch.frames(), 0)
  stretch
}

// A crossfade is quiet if one quiet passage covers all that it would play at both delays, and all
// that it would skip or repeat between them. That's the sound at the tower, which left the stage
// some time ago. Returns how many frames that passage lacks, which is the least it could take to
// get there. A crossfade that will be shortened needs as long a passage as a full one, so that a
// tiny hole in the music doesn't count as a pause.
fn Tap.frames_short_of_quiet(self, fade_length: FadeLength, quiet_runs: [i32]) -> Int {
  require whole_samples(@delay) <= quiet_runs.size

  nearer = whole_samples(min(@delay, @target))
  farther = whole_samples(max(@delay, @target))

  // Interpolation reads three more samples than it plays.
  needed = farther - nearer + fade_length + 3

  // If a full fade would run into sound that hasn't arrived, the passage ends with the newest.
  end_age = max(nearer - fade_length, 0)
  max(needed - Int(quiet_runs[quiet_runs.size - 1 - end_age]), 0)
}

// Takes as many equal steps as fit. What's left at the end is one shorter step.
fn Tap.glide(edit self, frames: StretchLength, largest_step: GlideStep) -> Stretch {
  require @delay != @target

  from = @delay
  gap = (@target - from).abs()
  step_size = min(gap, largest_step)
  steps = min(frames, gap / step_size)
  step = if @target > from { step_size } else { -step_size }
  @delay = from + steps * step
  :glide(steps, from, step)
}

// Before its deadline, a crossfade ends before it would read sound that hasn't arrived yet, since
// that may be loud.
fn Tap.begin_fade(edit self, frames: StretchLength, full_length: FadeLength) -> Stretch {
  nearer = whole_samples(min(@delay, @target))
  length = if @due_in > 0 { min(full_length, nearer) } else { full_length }
  fade = Fade { from: @delay, done: 0, length }
  @delay = @target
  @continue_fade(frames, fade)
}

fn Tap.continue_fade(edit self, frames: StretchLength, fade: Fade) -> Stretch {
  played = min(frames, fade.length - fade.done)
  done = fade.done + played
  @fade = if done < fade.length { Fade { ..fade, done } } else { none }
  :crossfade(played, fade, @delay)
}
