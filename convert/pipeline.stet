// Converts a block of whole frames, with a mixer only if there's something to mix.

import ../layouts/layout { Layout }
import ../layouts/mixing { Mixing, mixes }
import ./mixed_sound
import ./mixer { Mixer }
import ./plan { Plan }
import ./sound { buffer_of }

pub type Pipeline {
  pub readonly source: Layout,
  pub readonly target: Layout,
  pub readonly mixing: Mixing,
  // The most frames that `convert` takes at once.
  pub readonly block_frames: Size,
  engine: Engine,
} where block_frames > 0

type Engine = plan(Plan) | mixer(Mixer)

pub fn Pipeline.new(take source: Layout, take target: Layout, mixing: Mixing) -> Pipeline {
  claim never panics
  claim result.source == source and result.target == target and result.mixing == mixing

  engine: Engine = if mixes(source, target, mixing).is_empty() {
    :plan(Plan(source, target))
  } else {
    :mixer(Mixer(source, target, mixing))
  }

  block_frames = match engine {
    :plan(plan) => plan.block_frames
    :mixer(mixer) => mixer.block_frames
  }

  Pipeline { source, target, mixing, block_frames, engine }
}

// Takes the same arguments as `Plan.convert`.
pub inline fn Pipeline.convert(
  edit self,
  input: fn(Size) -> [u8],
  block: ProofOnly<[[u8]]>,
  edit output: [List<u8>],
  first: Size,
  count: Size,
) {
  match edit @engine {
    :plan(plan) => plan.convert(input, block, edit output, first, count)
    :mixer(mixer) => mixer.convert(input, block, edit output, first, count)
  }
}

pub spec fn Pipeline.has_settings_of(self, other: Pipeline) -> Bool {
  @source == other.source
    and @target == other.target
    and @mixing == other.mixing
    and @block_frames == other.block_frames
}

// Whether the output has the target's buffers, each with exactly this many frames.
pub spec fn Pipeline.has_sizes(self, output: [List<u8>], frames: Int) -> Bool {
  output.size == @target.buffer_count()
    and every buffer in output { buffer.size == frames * @target.bytes_per_frame() }
}

pub spec fn Pipeline.has_mix(self, output: [List<u8>], input: [[u8]], count: Int) -> Bool {
  mixed_sound.has_mix(output, input, @source, @target, @mixing, count)
}
