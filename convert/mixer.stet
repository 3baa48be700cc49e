// Converts a block of whole frames, where some of the target's channels are mixes.
//
// One plan separates the source into a row for each channel. Each of the target's channels gets a
// row that's made from those, and another plan arranges them as the target wants. Neither plan
// changes a sample.

import ../layouts/format { Format }
import ../layouts/layout { Layout }
import ../layouts/mixing { Mixing }
import ./feeds { Divisor, Feed, Term }
import ./plan { Plan }
import ./samples
import ./sums

// The rows and sums of this many frames stay in the cache.
const max_block_frames = 512

pub type Mixer {
  // The most frames that `convert` takes at once.
  pub readonly block_frames: Size,
  feeds: List<Feed>,
  separator: Plan,
  arranger: Plan,
  // Scratch space for a block.
  source_rows: List<List<u8>>,
  target_rows: List<List<u8>>,
  adder: Adder,
} where block_frames > 0

// Scratch space for one channel's sums.
type Adder { totals: List<F64>, floats: List<u8> }

pub fn Mixer.new(source: Layout, target: Layout, mixing: Mixing) -> Mixer {
  separator = Plan(source, source.separated())
  arranger = Plan(target.separated(), target)
  block_frames = min(max_block_frames, min(separator.block_frames, arranger.block_frames))
  Mixer {
    block_frames,
    feeds: feeds.between(source, target, mixing),
    separator,
    arranger,
    source_rows: rows_for(source, block_frames),
    target_rows: rows_for(target, block_frames),
    adder: Adder {
      totals: List.filled(block_frames, 0.0),
      floats: List.filled(4 * block_frames, u8(0)),
    },
  }
}

fn rows_for(layout: Layout, frames: Size) -> List<List<u8>> {
  List.filled(layout.speakers.size, List.filled(frames * layout.format.size, u8(0)))
}

// Takes the same arguments as `Plan.convert`.
pub fn Mixer.convert(
  edit self,
  input: fn(Size) -> [u8],
  block: ProofOnly<[[u8]]>,
  edit output: [List<u8>],
  first: Size,
  count: Size,
) {
  require count <= @block_frames

  @separator.convert(input, block, edit @source_rows, 0, count)

  (from, to) = (@separator.source.format, @arranger.target.format)
  size = count * to.size
  for channel, feed in @feeds {
    edit row = @target_rows[channel][..size]
    match feed {
      :silent => samples.silence(edit row, to)
      :direct(index) =>
        samples.convert(@source_rows[index][..count * from.size], from, edit row, to, count)
      :sum(terms, divisor) => @adder.add_up(terms, divisor, @source_rows, from, edit row, to, count)
    }
  }

  spec rows = @target_rows.map(row => row[..size])
  @arranger.convert(
    index => @target_rows[index][..size],
    proof_only(rows),
    edit output,
    first,
    count,
  )
}

fn Adder.add_up(
  edit self,
  terms: [Term],
  divisor: Divisor,
  rows: [List<u8>],
  from: Format,
  edit output: [u8],
  to: Format,
  count: Size,
) {
  edit totals = @totals[..count]
  totals.fill(0.0)
  for term in terms {
    sums.add(rows[term.channel][..count * from.size], from, term.gain, edit totals)
  }

  sums.finish(totals, divisor, edit @floats[..4 * count])
  samples.convert(@floats[..4 * count], :float32, edit output, to, count)
}
