const pixels: [u32] = [1, 2, 3, 4, 5]

test "rows are a stride apart, and the last needs no padding" {
  expect Buffer(pixels, 2, 2, :xrgb).row(1) == [3, 4]
  expect Buffer(pixels, 2, 2, :xrgb, stride: 3).row(1) == [4, 5]
}

test "a buffer that misstates its size is refused" {
  expect Buffer(pixels, 3, 2, :argb) fails :too_few_pixels
  expect Buffer(pixels, 2, 2, :argb, stride: 4) fails :too_few_pixels
  expect Buffer(pixels, 0x7fff_ffff, 0x7fff_ffff, :argb) fails :too_few_pixels
  expect Buffer(pixels, 2, 2, :argb, stride: 1) fails :stride_too_small
}

test "so is a width, a height or a stride that's out of range" {
  most = Int.max_value()
  (width, height, stride) =
    each((0, 1, 1), (1, -1, 1), (most, most, most), (1, 1, 0), (1, 1, 2_147_483_648))
  expect Buffer(pixels, width, height, :xrgb, stride) fails :out_of_range
  expect Buffer(pixels, 1, 1, :xrgb, stride: 2_147_483_647).row(0) == [1]
}

test "a refusal names the first thing that's wrong" {
  (height, stride, reason, text) = each(
    (
      0,
      2,
      BadLayout.out_of_range,
      "the width, height and stride have to be from 1 to 2,147,483,647",
    ),
    (9, 2, BadLayout.stride_too_small, "the stride is less than the width"),
    (9, 5, BadLayout.too_few_pixels, "there are too few pixels for the width, height and stride"),
  )

  _ = Buffer(pixels[..1], 5, height, :xrgb, stride) catch refusal {
    expect refusal == reason and "{refusal}" == text
    return
  }

  panic("one pixel should have been refused")
}
