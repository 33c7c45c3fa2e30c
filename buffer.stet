// The pixels that a window has drawn.

import ./geometry { Length }

// A pixel is 0xAARRGGBB. In `argb` the colors are premultiplied by the alpha, and in `xrgb` the top
// byte means nothing and the pixel is opaque. These are Wayland's ARGB8888 and XRGB8888.
pub type Format = argb | xrgb

pub type BadLayout = out_of_range | stride_too_small | too_few_pixels

BadLayout is Shown {
  fn text(self) -> Text {
    match self {
      :out_of_range => "the width, height and stride have to be from 1 to 2,147,483,647"
      :stride_too_small => "the stride is less than the width"
      :too_few_pixels => "there are too few pixels for the width, height and stride"
    }
  }
}

// It borrows its pixels, so making one for each frame costs nothing.
pub type Buffer {
  pixels: [u32],
  pub readonly stride: Length,
  pub readonly width: Length,
  pub readonly height: Length,
  pub readonly format: Format,
} where (height - 1) * stride + width <= pixels.size

// `stride` is the distance from one row to the next, in pixels and not bytes. By default it's the
// width. The last row needs no padding. The sizes can be any numbers, since they come from clients.
pub fn Buffer.new(
  pixels: [u32],
  width: Int,
  height: Int,
  format: Format,
  stride: Int? = none,
) -> Buffer fails BadLayout {
  spec step = stride else width

  claim succeeds == is_layout(pixels.size, width, height, step)
  claim if succeeds {
    (result.width, result.height, result.format) == (width, height, format)
  }

  claim if succeeds {
    every y in 0..height {
      every x in 0..width { result.pixel(x, y) == pixels[y * step + x] }
    }
  }

  row_step = stride else width
  check_layout(pixels.size, width, height, row_step)
  Buffer { pixels, stride: row_step, width, height, format }
}

pub spec fn Buffer.pixel(self, x: Int, y: Int) -> u32 {
  require 0 <= x < @width, 0 <= y < @height

  @pixels[y * @stride + x]
}

pub spec fn Buffer.is_flat(self) -> Bool {
  every y in 0..@height {
    every x in 0..@width { @pixel(x, y) == @pixel(0, 0) }
  }
}

pub fn Buffer.row(self, y: Int) -> [u32] {
  require 0 <= y < @height

  claim result.size == @width and every x, pixel in result { pixel == @pixel(x, y) }

  @pixels[y * @stride..y * @stride + @width]
}

// The pixels from one onward, including any padding between rows.
internal fn Buffer.pixels_from(self, x: Int, y: Int) -> [u32] {
  require 0 <= x < @width, 0 <= y < @height

  @pixels[y * @stride + x..]
}

// Whether each number is a Length, and `size` pixels are enough for them.
pub spec fn is_layout(size: Int, width: Int, height: Int, stride: Int) -> Bool {
  1 <= width <= stride <= 2_147_483_647
    and 1 <= height <= 2_147_483_647
    and (height - 1) * stride + width <= size
}

pub fn check_layout(size: Size, width: Int, height: Int, stride: Int) fails BadLayout {
  claim succeeds == is_layout(size, width, height, stride)

  if Length.of(width) is none or Length.of(height) is none or Length.of(stride) is none {
    fail :out_of_range
  }

  if stride < width { fail :stride_too_small }
  if (height - 1) * stride + width > size { fail :too_few_pixels }
}
