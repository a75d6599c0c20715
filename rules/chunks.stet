// The terms and the lemma that the audio loop needs, to play a block as a run of chunks.

part of towerdelay

import ./blocks { later_sound_is_unread, parts_join }

// One tap's part of the output.
spec fn channel(out: [i32], tap: Int, block_size: Int) -> [i32] {
  out[tap * block_size..tap * block_size + block_size]
}

// Since it was `first`, the line has played this many frames of the block into `out`.
spec fn DelayLine.has_played(self, first: DelayLine, mix: [i32], out: [i32], frames: Int) -> Bool {
  @has_heard(first, mix[..frames]) and every index, before in first.taps {
    state_of(before)
      .performs(first.scene(mix), channel(out, index, mix.size)[..frames], state_of(@taps[index]))
  }
}

spec fn DelayLine.has_heard(self, first: DelayLine, sound: [i32]) -> Bool {
  @show == first.show + sound and @settings == first.settings and @taps.size == first.taps.size
}

// Playing a block up to `cut`, and then a chunk up to `end`, is playing it up to `end`.
proof fn chunk_carries_on(
  first: DelayLine,
  at_cut: DelayLine,
  last: DelayLine,
  mix: [i32],
  out_at_cut: [i32],
  out: [i32],
  cut: Int,
  end: Int,
) {
  spec scene = first.scene(mix)
  spec part = at_cut.scene(mix[cut..end])

  require 0 <= cut <= end <= mix.size and out.size == out_at_cut.size == first.taps.size * mix.size
  require at_cut.has_played(first, mix, out_at_cut, cut) and last.has_heard(at_cut, mix[cut..end])
  require every index, tap in at_cut.taps {
    state_of(tap)
        .performs(part, channel(out, index, mix.size)[cut..end], state_of(last.taps[index]))
      and every k in 0..cut {
        out[index * mix.size + k] == out_at_cut[index * mix.size + k]
      }
  }

  claim last.has_played(first, mix, out, end)

  prove Scene { ..part, mix: part.mix + mix[end..] } == scene.later(cut)
  prove every index, before in first.taps {
    state_of(before)
      .performs(scene, channel(out, index, mix.size)[..end], state_of(last.taps[index]))
  } by {
    played = channel(out, index, mix.size)[..end]
    later_sound_is_unread(state_of(at_cut.taps[index]), part, mix[end..], end - cut)
    prove played[..cut] == channel(out_at_cut, index, mix.size)[..cut]
    prove played[cut..] == channel(out, index, mix.size)[cut..end]
    parts_join(
      state_of(before),
      scene,
      played,
      cut,
      state_of(at_cut.taps[index]),
      state_of(last.taps[index]),
    )
  }
}
