// Goes through a list in an order that keeps neighbors apart.
//
// A response that partly overlaps a recent one has to wait for that one's stores to reach the
// cache, which takes several times as long as adding it. If a channel has a frame's worth of edges,
// those a stride apart don't overlap.

// Each pass takes the items that are a stride apart, and starts one item later than the last pass.
pub type Apart<T: Plain> { items: [T], stride: Size, first: Size, at: Int }
  where stride >= 1 and first < stride and at >= 0

pub inline fn Apart.new(items: [T]) -> Apart<T> {
  claim is_permutation(result.remaining(), items)

  stride = items.size / 24 + 1
  proof passes_have_all(items, 0, stride)
  Apart { items, stride, first: 0, at: 0 }
}

pub Apart<T> is Iterator {
  inline fn next(edit self) -> T? {
    claim if result is some(item) {
      identical((old self).remaining(), [item] + @remaining())
    } else {
      (old self).remaining().size == 0
    }

    if @at >= @items.size {
      if @first + 1 >= min(@stride, @items.size) { return none }
      @first += 1
      @at = @first
    }

    item = @items[@at]
    @at += @stride
    item
  }
}

// Each item either starts a later pass or is further on in the same one, so these two make a loop's
// `decreases`. That takes a `while`, since a `for` doesn't let it read the iterator.
pub inline fn Apart.passes_left(self) -> Int { @stride - @first }

pub inline fn Apart.left_in_pass(self) -> Int { @items.size - @at }

pub spec fn Apart.remaining(self) -> [T] {
  pass(@items, @at, @stride) + passes(@items, @first + 1, @stride, @stride)
}

spec fn pass<T: Exact>(items: [T], first: Int, stride: Int) -> [T] {
  require first >= 0, stride >= 1
  decreases items.size - first

  if first >= items.size { [] } else { [items[first]] + pass(items, first + stride, stride) }
}

spec fn passes<T: Exact>(items: [T], first: Int, end: Int, stride: Int) -> [T] {
  require first >= 0, stride >= 1
  decreases end - first
  claim if first >= items.size { result.size == 0 }

  if first >= end {
    []
  } else {
    pass(items, first, stride) + passes(items, first + 1, end, stride)
  }
}

proof fn passes_have_all<T: Exact>(items: [T], first: Int, stride: Int) {
  require 0 <= first <= items.size, stride >= 1
  decreases items.size - first
  claim is_permutation(passes(items, first, first + stride, stride), items[first..])

  if first < items.size {
    passes_have_all(items, first + 1, stride)
    last_pass(items, first + 1, first + stride, stride)
  }
}

proof fn last_pass<T: Exact>(items: [T], first: Int, last: Int, stride: Int) {
  require 0 <= first <= last, stride >= 1
  decreases last - first
  claim identical(
    passes(items, first, last + 1, stride),
    passes(items, first, last, stride) + pass(items, last, stride),
  )

  if first < last { last_pass(items, first + 1, last, stride) }
}
