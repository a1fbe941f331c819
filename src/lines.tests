test "lines may be apart, but not out of order" {
  expect appear_in_order(["a", "c"], ["a", "b", "c"])
  expect not appear_in_order(["c", "a"], ["a", "b", "c"])
}

test "a repeated line has to appear as often" {
  expect appear_in_order(["a", "a"], ["a", "b", "a"])
  expect not appear_in_order(["a", "a"], ["a", "b", "c"])
}

test "a line has to match whole" {
  expect not appear_in_order(["pay 10"], ["pay 100"])
  expect not appear_in_order(["a"], ["a "])
  expect not appear_in_order([""], ["a"])
}

test "no lines appear in anything" {
  expect appear_in_order([], [])
  expect appear_in_order([], ["a"])
  expect not appear_in_order(["a"], [])
}

type Word = one | two | three

test "what's left after striking out lines appears in order" (marked: List<(Word, Bool)>) {
  whole = marked.map(((word, _)) => word.name)
  left = marked.filter(((_, is_struck)) => not is_struck)
  part = left.map(((word, _)) => word.name)
  expect appear_in_order(part, whole)
  expect appear_in_order(whole, part) == (part.size == whole.size)
}
