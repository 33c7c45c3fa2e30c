// Stretches a buffer, a row at a time, by mixing along one axis and then the other.

import ../buffer { Buffer }
import ../geometry { Area, Length }
import ./blocks { BlockSum, load, store }
import ./filter { Filter, StretchedLength, is_whole, taps_needed }
import ./flat { are_alike, keep_color_of, keeps_color }
import ./shuffle { Shuffles }

pub type Stretch {
  pub readonly buffer: Buffer,
  pub readonly part: Area,
  rows: Filter,
  columns: Filter,
  order: Order,
} where 0 <= part.left and part.right < 1 << 16 and 0 <= part.top and part.bottom < 1 << 16
  claim @rows.starts.size == @part.bottom - @part.top and @rows.stays_within(@buffer.height)
  claim @columns.starts.size == @part.right - @part.left and @columns.stays_within(@buffer.width)
  claim if @order is :rows_first(some(shuffles)) { identical(shuffles.filter, @columns) }
  claim if @order is :columns_first(narrowed) {
    narrowed.size == @rows.source_length(0, @rows.starts.size) * @columns.starts.size
      and keep_color_of(@buffer, narrowed)
  }

// Mixing rows first is normally faster, but it reads the source's whole width for each row that's
// painted. A very wide buffer that's stretched tall would take seconds that way, so its rows are
// narrowed once, ahead of time.
type Order = rows_first(Shuffles?) | columns_first(List<u32>)

// The size of all the items in its lists.
pub spec fn Stretch.bytes(self) -> Int {
  @rows.bytes() + @columns.bytes() + match @order {
    :rows_first(shuffles) => if shuffles is some(fast) { fast.bytes() } else { 0 }
    :columns_first(narrowed) => 4 * narrowed.size
  }
}

// Space that's reused from row to row.
pub data Scratch { mixed: List<u32> = [], stretched: List<u32> = [] }

// Prepares to stretch the buffer over `area`, of which only `part` will be asked for.
pub fn Stretch.new(take buffer: Buffer, area: Area, part: Area) -> Stretch {
  proved require part.is_on_screen() and area.encloses(part)
  proved require max(area.right - area.left, area.bottom - area.top) <= 1 << 47
  claim identical(result.buffer, buffer) and result.part == part
  claim result.bytes() <= bytes_to_stretch(buffer, area, part)

  (width, height) = (area.right - area.left, area.bottom - area.top)
  rows = Filter(buffer.height, height, part.top - area.top, part.bottom - part.top)
  columns = Filter(buffer.width, width, part.left - area.left, part.right - part.left)
  order: Order = if mixes_columns_first(buffer, width, height) {
    :columns_first(narrow(buffer, rows, columns))
  } else {
    :rows_first(Shuffles.of(columns))
  }

  Stretch { buffer, part, rows, columns, order }
}

fn mixes_columns_first(buffer: Buffer, width: StretchedLength, height: StretchedLength) -> Bool {
  buffer.width > 4 * width and buffer.height < height
}

// Returns the most that `Stretch(buffer, area, part)` would hold.
pub fn bytes_to_stretch(buffer: Buffer, area: Area, part: Area) -> Size {
  proved require part.is_on_screen() and area.encloses(part)
  proved require max(area.right - area.left, area.bottom - area.top) <= 1 << 47

  (width, height) = (area.right - area.left, area.bottom - area.top)
  (columns, rows) = (part.right - part.left, part.bottom - part.top)
  (column_taps, row_taps) = (taps_needed(buffer.width, width), taps_needed(buffer.height, height))
  filters = columns * (4 + 2 * column_taps) + rows * (4 + 2 * row_taps)
  narrowed = 4 * columns * min(rows + 1, buffer.height)
  shuffles = columns.ceil_div(8) * (36 + 32 * min(column_taps, shuffle.reach))
  filters + if mixes_columns_first(buffer, width, height) { narrowed } else { shuffles }
}

// Returns the source rows that `rows` reads, with their columns mixed.
fn narrow(buffer: Buffer, rows: Filter, columns: Filter) -> List<u32> {
  proved require rows.stays_within(buffer.height), columns.stays_within(buffer.width)
  claim result.size == rows.source_length(0, rows.starts.size) * columns.starts.size
  claim keep_color_of(buffer, result)

  (top, width) = (Int(rows.starts[0]), columns.starts.size)
  height = rows.starts[rows.starts.size - 1] + rows.taps - top
  var narrowed = List.filled(width * height, u32(0))
  for y in 0..height {
    invariant keep_color_of(buffer, narrowed[..y * width])

    mix_columns(buffer.row(top + y)[columns.starts[0]..], columns, 0, edit narrowed.chunk(y, width))
  }

  narrowed
}

// These three are rough costs, which only decide the speed and never a pixel.
//
// Columns are mixed in blocks of 8. Stopping and starting again can waste most of a block on each
// side of a gap, so it saves nothing on one that's up to two blocks wide.
const always_bridged = 16

// Starting again also goes back to each source row that's mixed, and reads some columns twice. That
// counts as this many columns for each row, since a gap's are made once however many rows there
// are.
const bridged_per_source_row = 16

// But the source under a gap is read in each of those rows, which is only cheap while it's less
// than a couple of cache lines.
const cheap_source_columns = 32

// Whether it's cheaper to make the columns from `left` up to `right`, and waste them, than to stop
// and start again after them.
pub inline fn Stretch.should_bridge(self, left: Int, right: Int) -> Bool {
  require @part.left <= left <= right < @part.right

  source_columns = @columns.starts[right - @part.left] - @columns.starts[left - @part.left]
  right - left <= always_bridged
    or (right - left <= bridged_per_source_row * @rows.taps
      and source_columns < cheap_source_columns)
}

// Passes `receive` the pixels from `left` up to `right` in the monitor's row `y`.
pub inline fn Stretch.row(
  self,
  y: Int,
  left: Int,
  right: Int,
  edit scratch: Scratch,
  receive: fn([u32]),
) {
  require @part.has(left, y), left < right <= @part.right

  // Columns are mixed in whole blocks, so a few more may be made than were asked for.
  extra = (left - @part.left) % 8
  (row, first, end) = (y - @part.top, left - @part.left - extra, right - @part.left)
  @mix_row(row, first, end, edit scratch)
  receive(scratch.stretched[extra..end - first])
}

// Puts the columns from `first` up to `end` at the start of `scratch.stretched`.
fn Stretch.mix_row(self, row: Size, first: Size, end: Size, edit scratch: Scratch) {
  proved require row < @rows.starts.size, first < end <= @columns.starts.size, first % 8 == 0
  claim scratch.stretched.size >= end - first
  claim keep_color_of(@buffer, scratch.stretched[..end - first])

  padded_width = (end - first).round_up(8)
  scratch.stretched.grow_to(padded_width, 0)

  match @order {
    :rows_first(shuffles) => {
      @mix_source_rows(row, first, end, edit scratch.mixed)
      if shuffles is some(fast) {
        fast.mix(scratch.mixed, first / 8, edit scratch.stretched[..padded_width])
      } else {
        mix_columns(scratch.mixed, @columns, first, edit scratch.stretched[..end - first])
      }
    }
    :columns_first(narrowed) => {
      width = @columns.starts.size
      start = Int(@rows.starts[row] - @rows.starts[0]) * width + first
      mix_rows(
        narrowed[start..],
        width,
        @rows.weights_of(row),
        edit scratch.stretched[..end - first],
      )
    }
  }
}

// Mixes as much of the source's width as the columns from `first` up to `end` need.
fn Stretch.mix_source_rows(self, row: Size, first: Size, end: Size, edit mixed: List<u32>) {
  proved require row < @rows.starts.size, first < end <= @columns.starts.size
  claim mixed.size >= @columns.source_length(first, end) + shuffle.reach
  claim keep_color_of(@buffer, mixed[..@columns.source_length(first, end)])

  left = Int(@columns.starts[first])
  width = Int(@columns.starts[end - 1]) + @columns.taps - left
  mixed.grow_to(width + shuffle.reach, 0)
  source = @buffer.pixels_from(left, @rows.starts[row])
  prove if @buffer.is_flat() {
    every x in 0..width {
      every tap in 0..@rows.taps { source.get(x + tap * @buffer.stride) == @buffer.pixel(0, 0) }
    }
  } by {
    prove every x in 0..width {
      every tap in 0..@rows.taps {
        source.get(x + tap * @buffer.stride) == @buffer.pixel(left + x, @rows.starts[row] + tap)
      }
    }
  }

  mix_rows(source, @buffer.stride, @rows.weights_of(row), edit mixed[..width])
}

// In pixels. The processor's own prefetching doesn't keep up when several rows are read at once.
const prefetch_distance = 256

simd fn mix_rows(pixels: [u32], stride: Length, weights: [u16], edit mixed: [u32]) {
  proved require is_whole(weights), (weights.size - 1) * stride + mixed.size <= pixels.size
  claim every column, pixel in mixed { keeps_color(pixels, column, stride, weights.size, pixel) }

  var x: Size = 0
  while x + 8 <= mixed.size {
    invariant every done in 0..x { keeps_color(pixels, done, stride, weights.size, mixed[done]) }

    var sum = BlockSum {}, at = x
    for tap, weight in weights {
      invariant at == x + tap * stride
      invariant every k in 0..8 {
        if are_alike(pixels, x + k, stride, weights.size) {
          sum.has_only(k, pixels[x + k], weights[..tap].sum())
        }
      }

      prove weights[..tap].sum() + weight <= 256
      pixels.prefetch(at + prefetch_distance)
      sum.add(load(pixels, at), [weight; 16])
      at += stride
    }

    store(edit mixed, x, sum.mean())
    x += 8
  }

  for rest in x..mixed.size { mixed[rest] = mix_pixel(pixels[rest..], stride, weights) }
}

// `mixed` begins at the first source pixel of the column `first`.
fn mix_columns(mixed: [u32], columns: Filter, first: Size, edit stretched: [u32]) {
  proved require 0 < stretched.size <= columns.starts.size - first
  proved require columns.source_length(first, first + stretched.size) <= mixed.size
  claim every x, pixel in stretched {
    keeps_color(mixed, columns.starts[first + x] - columns.starts[first], 1, columns.taps, pixel)
  }

  for x in 0..stretched.size {
    start = columns.starts[first + x] - columns.starts[first]
    stretched[x] = mix_pixel(mixed[start..], 1, columns.weights_of(first + x))
  }
}

// Returns the weighted mean of pixels that are `step` apart. Each channel has 16 bits of the sum,
// which starts at a half so that it rounds. The weights add up to 256, so nothing wraps.
inline fn mix_pixel(pixels: [u32], step: Length, weights: [u16]) -> u32 {
  proved require is_whole(weights), (weights.size - 1) * step < pixels.size
  claim keeps_color(pixels, 0, step, weights.size, result)

  var sum: u64 = 0x0080_0080_0080_0080
  for tap, weight in weights {
    invariant if are_alike(pixels, 0, step, weights.size) {
      sum == 0x0080_0080_0080_0080 + widen(pixels[0]) * weights[..tap].sum()
    }

    prove weights[..tap].sum() + weight <= 256
    sum = sum +% widen(pixels[tap * step]) *% u64(weight)
  }

  proof high_bytes_undoes_widen(pixels[0])
  high_bytes(sum)
}

inline fn widen(pixel: u32) -> u64 {
  claim result <= 0x00ff_00ff_00ff_00ff

  (u64(pixel) | (u64(pixel) << 24)) & 0x00ff_00ff_00ff_00ff
}

proof fn high_bytes_undoes_widen(pixel: u32) {
  claim high_bytes(0x0080_0080_0080_0080 + widen(pixel) * 256) == pixel by bits
}

inline fn high_bytes(sum: u64) -> u32 {
  u32.wrap(((sum >> 8) & 0x00ff_00ff) | ((sum >> 32) & 0xff00_ff00))
}
