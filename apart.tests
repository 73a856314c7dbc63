test "neighbors are a pass apart, and a short list keeps its order" {
  numbers = List.filled_by(50, at => at)
  order = Apart.new(numbers).list()
  expect order[..3] == [0, 3, 6] and order[16..19] == [48, 1, 4]
  expect Apart.new(numbers[..23]).list() == numbers[..23]
}

test "every item comes once" {
  numbers = List.filled_by(each(0..100), at => at)
  expect Apart.new(numbers).list().sorted() == numbers
}
