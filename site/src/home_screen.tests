// Chromium draws any longer length as if it were this one.
const longest_length = 33_554_428

expect bar_widths([0, 0, 49_995_000]).sum() <= longest_length

test "the bar can be drawn for any number of pairs, and each part has its share" (drawn: [u32; 3]) {
  counts = drawn.map(it => Int(it))
  widths = bar_widths(counts)
  expect widths.sum() <= longest_length and (widths.sum() == 0) == (counts.sum() == 0)

  // That's to within a thousandth of the bar.
  for i in 0..3 {
    error = (widths[i] * counts.sum() - counts[i] * widths.sum()).abs()
    expect error <= counts.sum() * widths.sum() / 1_000
  }
}
