// Converts a block of whole frames, with a renderer only if there's something to mix or to dither.

import ../layouts/layout { Layout }
import ../layouts/mixing { Mixing, mixes }
import ./dithering { Dither, Dithering, initial_dithering }
import ./grid { is_same }
import ./outputs { keeps_start }
import ./plan { Plan }
import ./rendered_sound { is_block_rendered }
import ./renderer { Renderer }
import ./sound { has_block, has_room, is_block }

pub type Pipeline {
  pub readonly source: Layout,
  pub readonly target: Layout,
  pub readonly mixing: Mixing,
  // The most frames that `convert` takes at once.
  pub readonly block_frames: Size,
  engine: Engine,
} where block_frames > 0
  claim match @engine {
    :plan(plan) => plan.source == @source
      and plan.target == @target
      and mixes(@source, @target, @mixing).is_empty()
    :renderer(renderer) => renderer.is_for(@source, @target, @mixing)
  }

type Engine = plan(Plan) | renderer(Renderer)

pub fn Pipeline.new(
  take source: Layout,
  take target: Layout,
  mixing: Mixing,
  dither: Dither,
) -> Pipeline {
  claim never panics
  claim result.source == source and result.target == target and result.mixing == mixing
  claim result.dithering() == initial_dithering(source, target, mixing, dither)

  dithering = Dithering(source, target, mixing, dither)
  engine: Engine = if dithering == :off and mixes(source, target, mixing).is_empty() {
    :plan(Plan(source, target))
  } else {
    :renderer(Renderer(source, target, mixing, dithering))
  }

  block_frames = match engine {
    :plan(plan) => plan.block_frames
    :renderer(renderer) => renderer.block_frames
  }

  Pipeline { source, target, mixing, block_frames, engine }
}

// Starts any dither's noise again.
pub fn Pipeline.rewind(edit self) {
  claim @has_settings_of(old self)
  claim @dithering() == (old self).dithering().rewound()

  if edit @engine is :renderer(renderer) { renderer.rewind() }
}

// Takes the same arguments as `Plan.convert`.
pub inline fn Pipeline.convert(
  edit self,
  input: fn(Size) -> [u8],
  block: ProofOnly<[[u8]]>,
  edit output: [List<u8>],
  first: Size,
  count: Size,
) {
  spec start = first * (old @target).bytes_per_frame()

  proved require is_block(block, @source, count),
    every index in 0..@source.buffer_count() { is_same(input(index), block[index]) }
  proved require has_room(output, @target, start, count)

  claim @has_settings_of(old self) and @dithering() == (old self).dithering().after(count)
  claim keeps_start(old output, output, start)
  claim is_block_rendered(
    output,
    block,
    @source,
    @target,
    @mixing,
    (old self).dithering(),
    start,
    count,
  )

  match edit @engine {
    :plan(plan) => {
      plan.convert(input, block, edit output, first, count)
      proof block_is_plain(@source, @target, @mixing, output, block, start, count)
    }
    :renderer(renderer) => renderer.convert(input, block, edit output, first, count)
  }
}

proof fn block_is_plain(
  source: Layout,
  target: Layout,
  mixing: Mixing,
  output: [List<u8>],
  block: [[u8]],
  start: Int,
  count: Int,
) {
  require mixes(source, target, mixing).is_empty(),
    has_block(output, block, source, target, start, count)

  claim is_block_rendered(output, block, source, target, mixing, :off, start, count)
}

pub spec fn Pipeline.dithering(self) -> Dithering {
  if @engine is :renderer(renderer) { renderer.dithering } else { :off }
}

pub spec fn Pipeline.has_settings_of(self, other: Pipeline) -> Bool {
  @source == other.source
    and @target == other.target
    and @mixing == other.mixing
    and @block_frames == other.block_frames
}

// Whether the output has the target's buffers, each with exactly this many frames.
pub spec fn Pipeline.has_sizes(self, output: [List<u8>], frames: Int) -> Bool {
  output.size == @target.buffer_count()
    and every buffer in output { buffer.size == frames * @target.bytes_per_frame() }
}

// Whether it has rendered this many of the input's frames, starting from this dithering.
pub spec fn Pipeline.has_rendered(
  self,
  output: [List<u8>],
  input: [[u8]],
  dithering: Dithering,
  count: Int,
) -> Bool {
  @dithering() == dithering.after(count)
    and rendered_sound.is_rendered(output, input, @source, @target, @mixing, dithering, count)
}
