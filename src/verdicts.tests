import ./samples { holding }

fn binary(seed: u8) -> Content { :digest([seed; 32]) }

// Each member takes precedence over those after it.
fn judge_in_order(family: [Content], has_original: Bool) -> List<Verdict> {
  judge(family, List.filled_by(family.size, at => Precedence { conflicts: at }), has_original)
}

test "a copy is identical to the original, covered by it, or kept" {
  family: List<Content> = [holding("a\nb\n"), holding("a\nb\n"), holding("b\n"), holding("b\na\n")]
  expect judge_in_order(family, has_original: true) == [:kept, :identical(0), :covered(0), :kept]
}

test "the original is kept even when a copy has all its lines" {
  expect judge_in_order([holding("a\n"), holding("a\nb\n")], has_original: true) == [:kept, :kept]
}

test "in a chain of copies, each is covered by the one that's kept" {
  family: List<Content> = [holding("a\n"), holding("a\nb\n"), holding("a\nb\nc\n")]
  expect judge_in_order(family, has_original: false) == [:covered(2), :covered(2), :kept]
}

test "of copies that cover each other, one is kept" {
  family: List<Content> = [holding("a\r\nb\r\n"), holding("a\nb"), holding("\u{feff}a\nb\n")]
  expect judge_in_order(family, has_original: false) == [:kept, :covered(0), :covered(0)]
}

test "a blank line, a space or a CR that ends no line is a difference" {
  changed = each("a\nb\n\n", "a \nb\n", "a\rb\n", "a\nb\r", "a\n\u{feff}b\n")
  expect judge_in_order([holding("a\nb\n"), holding(changed)], has_original: true) == [:kept, :kept]
}

test "lines that are spread over two kept members don't cover a copy" {
  family: List<Content> = [holding("a\nx\ny\n"), holding("b\nx\ny\n"), holding("a\nb\n")]
  expect judge_in_order(family, has_original: true) == [:kept, :kept, :kept]
}

test "each differing binary is kept once" {
  family = [binary(1), binary(2), binary(2), binary(1)]
  expect judge_in_order(family, has_original: true) == [:kept, :kept, :identical(1), :identical(0)]
}

test "an empty file is covered by text, but not by a binary" {
  expect judge_in_order([holding("a"), holding("")], has_original: true) == [:kept, :covered(0)]
  expect judge_in_order([binary(1), holding("")], has_original: true) == [:kept, :kept]
  expect judge_in_order([holding("a"), binary(1)], has_original: true) == [:kept, :kept]
}

test "what wasn't read is kept" {
  unread: Content = each(:unreadable("denied"), :unopened)
  expect judge_in_order([unread, unread, holding("")], has_original: true) == [:kept, :kept, :kept]
}

test "precedence decides between copies that hold the same work, whatever their order" {
  precedence = [Precedence { conflicts: 2 }, Precedence { conflicts: 1 }]
  expect judge([binary(1), binary(1)], precedence, has_original: false) == [:identical(1), :kept]
  expect judge([holding("a"), holding("a\n")], precedence, has_original: false)
    == [:covered(1), :kept]
}

test "bytes decide between copies of equal precedence, whatever their order" {
  tied = [Precedence { conflicts: 1 }, Precedence { conflicts: 1 }]
  expect judge([holding("a\n"), holding("a\r\n")], tied, has_original: false)
    == [:kept, :covered(0)]
  expect judge([holding("a\r\n"), holding("a\n")], tied, has_original: false)
    == [:covered(1), :kept]
}
