// Decides where a tap is in each frame. It never touches the sound.
import ./delay { Delay, one_sample }

pub type GlideStep = Int where 0 < it < one_sample

// The rules that all of a line's taps move by.
pub data Limits {
  // The most that a delay changes in one frame of a glide, in ticks.
  glide_step: GlideStep,
}

pub type Motion = steady | gliding

// Some frames in which a tap does just one thing. A glide takes its first step before its first
// frame.
pub type Stretch = steady(frames: Size, delay: Delay) | glide(frames: Size, from: Delay, step: Int)

pub fn Stretch.frames(self) -> Size {
  match self {
    :steady(frames, _) | :glide(frames, _, _) => frames
  }
}

pub type Tap { pub readonly delay: Delay, pub readonly target: Delay }

pub fn Tap.new(delay: Delay) -> Tap { Tap { delay, target: delay } }

pub fn Tap.motion(self) -> Motion {
  if @delay == @target { :steady } else { :gliding }
}

pub fn Tap.aim(edit self, target: Delay) { @target = target }

// Moves the tap on by at least one frame and at most `frames`, and says what it plays in them.
pub fn Tap.advance(edit self, frames: Size, limits: Limits) -> Stretch {
  require frames > 0

  match @motion() {
    :steady => :steady(frames, @delay)
    :gliding => @glide(frames, limits.glide_step)
  }
}

// Takes as many equal steps as fit. What's left at the end is one shorter step.
fn Tap.glide(edit self, frames: Size, largest_step: GlideStep) -> Stretch {
  require @delay != @target

  from = @delay
  gap = (@target - from).abs()
  step_size = min(gap, largest_step)
  steps = min(frames, gap / step_size)
  step = if @target > from { step_size } else { -step_size }
  @delay = from + steps * step
  :glide(steps, from, step)
}
