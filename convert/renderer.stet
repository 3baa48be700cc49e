// Renders a block of whole frames: it works out each of the target's channels on its own, which
// mixing and dither both need.
//
// One plan separates the source into a row for each channel. Each of the target's channels gets a
// row that's made from those, and another plan arranges them as the target wants. Neither plan
// changes a sample.

part proofs/renderer

import ../layouts/format { Format }
import ../layouts/layout { Layout, Speaker }
import ../layouts/mixing { Mixing }
import ./dithering { Dithering, Run, convert_run }
import ./feeds { Feed, Term, feed_of }
import ./grid { is_same }
import ./outputs { keeps_start }
import ./plan { Plan }
import ./rendered_sound { heard, is_block_rendered, sent, sum_of }
import ./samples { word_at }
import ./sound { buffer_of, has_block, has_room, is_block, sample_in }
import ./sums

// The rows and sums of this many frames stay in the cache.
const max_block_frames = 512

pub type Renderer {
  // The most frames that `convert` takes at once.
  pub readonly block_frames: Size,
  pub readonly dithering: Dithering,
  mixing: ProofOnly<Mixing>,
  feeds: List<Feed>,
  separator: Plan,
  arranger: Plan,
  // Scratch space for a block.
  source_rows: List<List<u8>>,
  target_rows: List<List<u8>>,
  scratch: Scratch,
} where block_frames > 0
  claim @separator.target == @separator.source.separated()
  claim @arranger.source == @arranger.target.separated()
  claim are_rows_for(@source_rows, @separator.source, @block_frames)
  claim @target_rows.size == @feeds.size == @arranger.target.speakers.size
  claim every channel, feed in @feeds {
    feed == feed_of(@separator.source, @arranger.target, @mixing, channel)
  }

// Scratch space for one channel's sums.
type Scratch { totals: List<F64>, floats: List<u8> }

pub fn Renderer.new(
  source: Layout,
  target: Layout,
  mixing: Mixing,
  dithering: Dithering,
) -> Renderer {
  claim never panics
  claim result.is_for(source, target, mixing)
  claim result.dithering == dithering

  separator = Plan(source, source.separated())
  arranger = Plan(target.separated(), target)
  block_frames = min(max_block_frames, min(separator.block_frames, arranger.block_frames))
  Renderer {
    block_frames,
    dithering,
    mixing: proof_only(mixing),
    feeds: feeds.between(source, target, mixing),
    separator,
    arranger,
    source_rows: rows_for(source, block_frames),
    target_rows: rows_for(target, block_frames),
    scratch: Scratch {
      totals: List.filled(block_frames, 0.0),
      floats: List.filled(4 * block_frames, u8(0)),
    },
  }
}

fn rows_for(layout: Layout, frames: Size) -> List<List<u8>> {
  List.filled(layout.speakers.size, List.filled(frames * layout.format.size, u8(0)))
}

// Takes the same arguments as `Plan.convert`.
pub fn Renderer.convert(
  edit self,
  input: fn(Size) -> [u8],
  block: ProofOnly<[[u8]]>,
  edit output: [List<u8>],
  first: Size,
  count: Size,
) {
  spec source = old @separator.source
  spec target = old @arranger.target
  spec start = first * target.bytes_per_frame()

  require count <= @block_frames
  proved require is_block(block, source, count),
    every index in 0..source.buffer_count() { is_same(input(index), block[index]) }
  proved require has_room(output, target, start, count)

  claim never allocates
  claim @is_for(source, target, old @mixing) and @dithering == (old @dithering).after(count)
  claim keeps_start(old output, output, start)
  claim is_block_rendered(output, block, source, target, @mixing, old @dithering, start, count)

  // With a closure of its own this gets its own copy of `Plan.convert`, so the copy that plain
  // sound goes through has one caller, and is inlined.
  @separator.convert(index => input(index), block, edit @source_rows, 0, count)
  proof source_is_separated(@separator, @source_rows, block, count)

  size = count * @arranger.target.format.size
  for channel, feed in @feeds {
    // The rows that are done have what their channels should play.
    invariant every done in 0..channel {
      size <= @target_rows[done].size
        and is_filled(
          @target_rows[done][..size],
          @feeds[done],
          block,
          source,
          target,
          @dithering,
          count,
          target.speakers[done],
        )
    }

    edit row = @target_rows[channel][..size]
    fill_row(
      edit row,
      feed,
      @source_rows,
      block,
      @separator.source,
      @arranger.target,
      count,
      @dithering,
      @arranger.target.speakers[channel],
      edit @scratch,
    )
  }

  spec rows = @target_rows.map(row => row[..size])
  @arranger.convert(
    index => @target_rows[index][..size],
    proof_only(rows),
    edit output,
    first,
    count,
  )
  proof rows_are_arranged(@arranger, output, rows, block, source, @mixing, @dithering, start, count)
  @dithering.advance(count)
}

pub fn Renderer.rewind(edit self) { @dithering.rewind() }

// Makes one of the target's rows from the source's.
inline fn fill_row(
  edit row: [u8],
  feed: Feed,
  rows: [List<u8>],
  block: ProofOnly<[[u8]]>,
  source: Layout,
  target: Layout,
  count: Size,
  dithering: Dithering,
  speaker: Speaker,
  edit scratch: Scratch,
) {
  proved require has_source(rows, block, source, count), row.size == count * target.format.size

  claim is_filled(row, feed, block, source, target, dithering, count, speaker)

  (input, from) = match feed {
    :silent => return samples.silence(edit row, target.format)
    :direct(index) => (rows[index][..count * source.format.size], source.format)
    :sum(terms, divisor) => {
      edit totals = scratch.totals[..count]
      add_terms(edit totals, terms, rows, block, source)
      sums.finish(totals, divisor, edit scratch.floats[..4 * count])
      (scratch.floats[..4 * count], Format.float32)
    }
  }

  match dithering {
    :off => samples.convert(input, from, edit row, target.format, count)
    :at(position) => {
      run = Run { position, speaker, is_sum: feed is :sum(_, _) }
      convert_run(input, from, edit row, target.format, count, run)
    }
  }
}

inline fn add_terms(
  edit totals: [F64],
  terms: [Term],
  rows: [List<u8>],
  block: ProofOnly<[[u8]]>,
  source: Layout,
) {
  proved require has_source(rows, block, source, totals.size)

  claim every frame in 0..totals.size {
    identical(totals[frame], sum_of(terms, terms.size, block, source, frame))
  }

  totals.fill(0.0)
  size = totals.size * source.format.size
  for done, term in terms {
    invariant every frame in 0..totals.size {
      identical(totals[frame], sum_of(terms, done, block, source, frame))
    }

    sums.add(rows[term.channel][..size], source.format, term.gain, edit totals)
  }
}

pub spec fn Renderer.is_for(self, source: Layout, target: Layout, mixing: Mixing) -> Bool {
  @separator.source == source and @arranger.target == target and @mixing == mixing
}
