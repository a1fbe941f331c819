// Whether one text's lines all appear, in order, in another's.

// Striking out some of the lines of `whole` leaves exactly `part`.
pub spec fn is_subsequence(part: [Str], whole: [Str]) -> Bool {
  claim if result { part.size <= whole.size }

  if part.size == 0 { return true }
  if whole.size == 0 { return false }
  is_subsequence(part, whole[1..])
    or (part[0] == whole[0] and is_subsequence(part[1..], whole[1..]))
}

pub fn appear_in_order(part: [Str], whole: [Str]) -> Bool {
  claim result == is_subsequence(part, whole)

  var found = 0
  for at, line in whole {
    invariant is_subsequence(part, whole) == is_subsequence(part[found..], whole[at..])

    if found == part.size { return true }
    if part.size - found > whole.size - at { return false }
    proof without_first(part[found..], whole[at + 1..])
    if part[found] == line { found += 1 }
  }

  found == part.size
}

// This is why it's never a mistake to match a line at its first chance.
proof fn without_first(part: [Str], whole: [Str]) {
  require part.size > 0
  claim if is_subsequence(part, whole) { is_subsequence(part[1..], whole) }

  if whole.size > 0 { without_first(part, whole[1..]) }
}

pub proof fn no_line_is_lost(part: [Str], whole: [Str]) {
  claim if is_subsequence(part, whole) {
    every line in part { whole.has(line) }
  }

  if part.size > 0 and whole.size > 0 {
    no_line_is_lost(part, whole[1..])
    no_line_is_lost(part[1..], whole[1..])
  }
}

pub proof fn mutual_if_no_shorter(part: [Str], whole: [Str]) {
  claim if is_subsequence(part, whole) and part.size >= whole.size { is_subsequence(whole, part) }

  if part.size > 0 and whole.size > 0 { mutual_if_no_shorter(part[1..], whole[1..]) }
}
