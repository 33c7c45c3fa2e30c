// The pixels that a window has drawn.

import ./geometry { Length }

// A pixel is 0xAARRGGBB. In `argb` the colors are premultiplied by the alpha, and in `xrgb` the top
// byte means nothing and the pixel is opaque. These are Wayland's ARGB8888 and XRGB8888.
pub type Format = argb | xrgb

pub type BadLayout = stride_too_small | too_few_pixels

BadLayout is Shown {
  fn text(self) -> Text {
    match self {
      :stride_too_small => "the stride is less than the width"
      :too_few_pixels => "there are too few pixels for the width, height and stride"
    }
  }
}

// It borrows its pixels, so making one for each frame costs nothing.
pub type Buffer {
  pixels: [u32],
  pub readonly stride: Length,
  pub readonly width: Length,
  pub readonly height: Length,
  pub readonly format: Format,
} where (height - 1) * stride + width <= pixels.size

// `stride` is the distance from one row to the next, in pixels and not bytes. By default it's the
// width. The last row needs no padding.
pub fn Buffer.new(
  pixels: [u32],
  width: Length,
  height: Length,
  format: Format,
  stride: Length? = none,
) -> Buffer fails BadLayout {
  spec step = stride else width

  claim succeeds == (step >= width and (height - 1) * step + width <= pixels.size)
  claim if succeeds {
    (result.width, result.height, result.format) == (width, height, format)
  }

  claim if succeeds {
    every y in 0..height {
      every x in 0..width { result.pixel(x, y) == pixels[y * step + x] }
    }
  }

  row_step = stride else width
  check_layout(pixels.size, width, height, row_step)
  Buffer { pixels, stride: row_step, width, height, format }
}

pub spec fn Buffer.pixel(self, x: Int, y: Int) -> u32 {
  require 0 <= x < @width, 0 <= y < @height

  @pixels[y * @stride + x]
}

pub spec fn Buffer.is_flat(self) -> Bool {
  every y in 0..@height {
    every x in 0..@width { @pixel(x, y) == @pixel(0, 0) }
  }
}

pub fn Buffer.row(self, y: Int) -> [u32] {
  require 0 <= y < @height

  claim result.size == @width and every x, pixel in result { pixel == @pixel(x, y) }

  @pixels[y * @stride..y * @stride + @width]
}

// The pixels from one onward, including any padding between rows.
internal fn Buffer.pixels_from(self, x: Int, y: Int) -> [u32] {
  require 0 <= x < @width, 0 <= y < @height

  @pixels[y * @stride + x..]
}

pub fn check_layout(size: Size, width: Length, height: Length, stride: Length) fails BadLayout {
  claim succeeds == (stride >= width and (height - 1) * stride + width <= size)

  if stride < width { fail :stride_too_small }
  if (height - 1) * stride + width > size { fail :too_few_pixels }
}
