import ./samples { holding }

// Each member takes precedence over those after it.
fn examine_in_order(family: [Content], has_original: Bool) -> List<Finding> {
  examine(family, List.filled_by(family.size, at => Precedence { conflicts: at }), has_original)
}

fn concern(original: Content, copied: Content) -> Concern? {
  :needs_attention(found) =
    examine_in_order([original, copied], has_original: true)[1] else return none
  found
}

test "a text copy extends its original, diverges from it or rearranges it" {
  original: Content = holding("a\nb\nc\n")
  expect concern(original, holding("a\nx\nb\nc\ny\n")) == :extends(2)
  expect concern(original, holding("a\nb\nx\ny\n")) == :diverges(new_lines: 2, first_line_number: 3)
  expect concern(original, holding(each("c\na\n", "a\na\n"))) == :rearranged
  expect concern(original, holding("a\nc\n")) is none
}

test "a binary, a link or a pipe on either side needs a person" {
  text: Content = holding("a")
  binary: Content = :digest([1; 32])
  expect concern(text, binary) == :binary and concern(binary, text) == :binary
  expect concern(binary, :digest([2; 32])) == :binary

  odd: Content = each(:link(['a']), :unopened)
  expect concern(text, odd) == :not_regular and concern(odd, text) == :not_regular
}

test "a copy that couldn't be compared says why" {
  expect concern(holding("a"), :unreadable("denied")) == :unreadable("denied")
  expect concern(:unreadable("denied"), holding("")) == :unreadable_original
  expect examine_in_order([holding("a"), holding("a")], has_original: false)
    == [:needs_attention(:no_original), :identical(0)]
}
