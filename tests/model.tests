// A slow, plain version of the package, which shares only its types.

import hairline { Format, Monitor, Opacity, Scale, Window }
import random

// The part of stretched pixel `at`, in 256ths, that comes from source pixels before `edge`.
fn share_before(edge: Int, at: Int, source: Int, target: Int) -> Int {
  if edge == 0 { return 0 }
  if edge == source { return 256 }

  radius = i128(max(source, target))
  center = (2 * i128(at) + 1) * source
  covered = (2 * i128(edge) * target - (center - radius)).clamp(0, 2 * radius)
  Int((256 * covered + radius) / (2 * radius))
}

pub fn weight(index: Int, at: Int, source: Int, target: Int) -> Int {
  share_before(index + 1, at, source, target) - share_before(index, at, source, target)
}

pub fn channel(pixel: u32, index: Int) -> Int { Int((pixel >> (8 * index)) & 255) }

// Returns pixel `at` of a line of pixels that's stretched to the length `target`.
fn resample(line: [u32], at: Int, target: Int) -> u32 {
  var sums = [128; 4]
  for index, pixel in line {
    share = weight(index, at, line.size, target)
    for c in 0..4 { sums[c] += share * channel(pixel, c) }
  }

  u32([0, 1, 2, 3].sum(c => (sums[c] / 256) << (8 * c)))
}

// Returns the pixels from `left` up to `right` in row `y` of a stretched picture.
pub fn stretched_row(
  rows: [List<u32>],
  width: Int,
  height: Int,
  y: Int,
  left: Int,
  right: Int,
) -> List<u32> {
  // Each pass rounds, so to agree exactly this has to take them in the package's order.
  if rows[0].size > 4 * width and rows.size < height {
    return List.filled_by(right - left, x => {
      resample(rows.map(row => resample(row, left + x, width)), y, height)
    })
  }

  line = List.filled_by(rows[0].size, x => resample(rows.map(row => row[x]), y, height))
  List.filled_by(right - left, x => resample(line, left + x, width))
}

pub fn noise(count: Size, seed: u32) -> List<u32> {
  var rng = random.new(seed)
  List.filled_by(count, _ => u32(rng.below(1 << 32)))
}

// Most windows aren't faded, so that they still hide each other.
pub fn any_opacity(edit rng: random.Rng) -> Opacity {
  if rng.below(4) > 0 { 255 } else { [0, 1, 254, rng.below(256), rng.below(256)][rng.below(5)] }
}

pub fn blend(front: u32, back: u32) -> u32 {
  u32([0, 1, 2, 3].sum(c => {
    behind = (channel(back, c) * (255 - channel(front, 3)) + 127) / 255
    min(channel(front, c) + behind, 255) << (8 * c)
  }))
}

fn times(a: Int, b: Int) -> Int { a * b / 255 + Int(2 * (a * b % 255) > 255) }

pub fn fade(pixel: u32, format: Format, opacity: Int) -> u32 {
  u32([0, 1, 2, 3].sum(c => {
    level = if c == 3 and format is :xrgb { 255 } else { channel(pixel, c) }
    times(level, opacity) << (8 * c)
  }))
}

fn nearest_edge(distance: Int, scale: Scale) -> Int {
  scaled = distance * scale.numerator
  scaled.floor_div(scale.denominator)
    + Int(2 * scaled.floor_mod(scale.denominator) >= scale.denominator)
}

// The monitor's last logical edge is the first one that reaches all of its pixels.
fn snapped_edge(distance: Int, scale: Scale, pixels: Int) -> Int {
  is_last = nearest_edge(distance - 1, scale) < pixels <= nearest_edge(distance, scale)
  if is_last { pixels } else { nearest_edge(distance, scale) }
}

// The lengths of buffer that fit along one axis. The first is the snapped one.
fn fitting_lengths(start: Int, length: Int, scale: Scale, pixels: Int) -> [Int; 2] {
  first = snapped_edge(start, scale, pixels)
  [snapped_edge(start + length, scale, pixels) - first, nearest_edge(start + length, scale) - first]
}

// Paints every window in full, from back to front.
pub fn paint(windows: [Window], monitor: Monitor, background: u32) -> List<u32> {
  var frame = List.filled(monitor.width * monitor.height, background)
  for window in windows {
    paint_tree(window, -Int(monitor.x), -Int(monitor.y), 255, monitor, edit frame)
  }

  frame
}

fn paint_tree(
  window: Window,
  parent_x: Int,
  parent_y: Int,
  parent_opacity: Int,
  monitor: Monitor,
  edit frame: [u32],
) {
  (x, y) = (parent_x + window.x, parent_y + window.y)
  opacity = times(parent_opacity, window.opacity)
  paint_window(window, x, y, opacity, monitor, edit frame)
  for child in window.children { paint_tree(child, x, y, opacity, monitor, edit frame) }
}

fn paint_window(window: Window, x: Int, y: Int, opacity: Int, monitor: Monitor, edit frame: [u32]) {
  buffer = window.buffer else return
  rows = List.filled_by(buffer.height, row => copy buffer.row(row))
  left = snapped_edge(x, monitor.scale, monitor.width)
  top = snapped_edge(y, monitor.scale, monitor.height)
  widths = fitting_lengths(x, window.width, monitor.scale, monitor.width)
  heights = fitting_lengths(y, window.height, monitor.scale, monitor.height)
  fits = widths.has(buffer.width) and heights.has(buffer.height)
  (width, height) = if fits { (buffer.width, buffer.height) } else { (widths[0], heights[0]) }
  (first, end) = (max(left, 0), min(left + width, monitor.width))
  if first >= end { return }

  for row in max(top, 0)..min(top + height, monitor.height) {
    for column, pixel in stretched_row(rows, width, height, row - top, first - left, end - left) {
      at = row * monitor.width + first + column
      frame[at] = if opacity < 255 {
        blend(fade(pixel, buffer.format, opacity), frame[at])
      } else if buffer.format is :xrgb {
        pixel
      } else {
        blend(pixel, frame[at])
      }
    }
  }
}
