test "a cell holds any sum of rises" (terms: List<(i32, i8)>) {
  var rises = Rises.new(1), total = 0
  for (term, scale) in terms {
    rises.add_rise(7, Int(term) * scale)
    total += Int(term) * scale
    expect rises.rise(7) == total and rises.wide_count == Int(i32.of(total) is none)
  }
}

test "rises that need both words cancel exactly, wherever the ring has got to" {
  var rises = Rises.new(40), out = [i16(0); 40]
  for _ in 0..7 * each(0..=10) { rises.read(edit out[..1]) }
  for _ in 0..100 { rises.add(5 * phases + 77, 65_535) }
  expect rises.highs.any(high => high != 0) and not rises.is_flat()
  for _ in 0..100 { rises.add(5 * phases + 77, -65_535) }
  expect rises.is_flat()
}
