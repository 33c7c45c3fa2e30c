// Giving up would keep every claim and every pixel, and only be several times slower.
test "shuffles take any stretch that doesn't shrink below a quarter" {
  source = each(1, 800, 1600, 3000, 4000)
  expect Shuffles.of(Filter(source, 1000, 0, 1000)) is not none
}

test "they leave the rest to the plain loop" {
  source = each(5000, 40_000)
  expect Shuffles.of(Filter(source, 1000, 0, 1000)) is none
}
