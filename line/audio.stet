// The audio loop, which writes the mix into the ring and plays each tap from it.

part of towerdelay

import ../core/playback { chunk_frames, reach }
import ../rules/passages { holds_runs }

// Plays a block a chunk at a time, since the ring has just one chunk to spare.
fn DelayLine.play_block(edit self, mix: [i32], edit out: [i32]) {
  proved require out.size == @taps.size * mix.size
  claim @has_played(old self, mix, out, mix.size)

  var start: Size = 0
  while start < mix.size {
    // Each pass carries this on by a chunk, which is what the lemma below shows.
    invariant @has_played(old self, mix, out, start)

    end = min(start + chunk_frames, mix.size)
    spec at_cut = self
    spec out_at_cut = out
    @play_chunk(mix[start..end], start, mix.size, edit out)
    proof chunk_carries_on(old self, at_cut, self, mix, out_at_cut, out, start, end)
    start = end
  }
}

// Plays the chunk that begins at frame `start` of a block.
fn DelayLine.play_chunk(edit self, chunk: [i32], start: Size, block_size: Size, edit out: [i32]) {
  require chunk.size <= chunk_frames and start + chunk.size <= block_size
  proved require out.size == @taps.size * block_size
  spec end = start + chunk.size
  spec scene = (old self).scene(chunk)
  claim @has_heard(old self, chunk)
  claim every index, before in old @taps {
    state_of(before)
      .performs(scene, channel(out, index, block_size)[start..end], state_of(@taps[index]))
  }

  claim every index in 0..@taps.size {
    every k in 0..start {
      out[index * block_size + k] == (old out)[index * block_size + k]
    }
  }

  @sound.write(chunk)
  @quiet.listen(chunk)
  @show = proof_only(@show + chunk)
  for current in 0..@taps.size {
    at = current * block_size + start
    edit part = out[at..at + chunk.size]
    play_tap(
      edit @taps[current],
      @limits,
      @sound.recent(),
      @quiet.recent(),
      edit part,
      proof_only(scene),
    )
  }
}

// Plays one tap's part of the chunk that has just been written to the end of `sound`.
fn play_tap(
  edit tap: Tap,
  limits: Limits,
  sound: [i32],
  quiet_runs: [i32],
  edit out: [i32],
  scene: ProofOnly<Scene>,
) {
  require out.size <= chunk_frames
  require sound.size == quiet_runs.size == ring_size(limits)
  proved require stays_within(tap, limits.longest) and has_no_fade_over(tap, limits.fade_length)
  proved require limits_match(limits, scene.pace) and scene.pace.quiet_level >= 0
  proved require scene.now + out.size == scene.mix.size and holds_newest(sound, scene.mix)
  proved require holds_runs(quiet_runs, scene.mix, scene.mix.size - 1, scene.pace.quiet_level)
  claim stays_within(tap, limits.longest) and has_no_fade_over(tap, limits.fade_length)
  claim state_of(old tap).performs(scene, out, state_of(tap))

  var done: Size = 0
  while done < out.size {
    invariant stays_within(tap, limits.longest) and has_no_fade_over(tap, limits.fade_length)
    invariant state_of(old tap).performs(scene, out[..done], state_of(tap))
    decreases out.size - done

    spec at_cut = state_of(tap)
    spec earlier = out[..done]
    left = out.size - done
    stretch = tap.advance(
      left,
      limits,
      quiet_runs[..quiet_runs.size - left + 1],
      proof_only(scene.later(done)),
    )
    end = done + stretch.frames()
    history = sound[..sound.size - (out.size - end)]
    match stretch {
      :steady(_, delay) => playback.steady(history, delay, edit out[done..end])
      :glide(_, from, step) => playback.glide(history, from, step, edit out[done..end])
      :crossfade(_, fade, to) => playback.crossfade(history, fade, to, edit out[done..end])
    }

    prove every k in 0..end - done {
      out[done + k] == sound_of(stretch, k, scene.mix, scene.now + done + k)
    }

    prove out[..end][..done] == earlier
    prove at_cut.performs(scene.later(done), out[..end][done..], state_of(tap))
    proof parts_join(state_of(old tap), scene, out[..end], done, at_cut, state_of(tap))
    done = end
  }
}

// A near tower's quiet passage can begin up to a crossfade further back than any tap reads, and a
// new quiet level has to judge all of it. With a chunk to spare, writing one never overwrites what
// a tap is about to need.
fn ring_size(limits: Limits) -> Size { reach(limits.longest) + limits.fade_length + chunk_frames }
