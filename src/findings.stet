// Turns a family's verdicts into what a person is told: whether a copy needs them, and why.
import ./contents { Content }
import ./families { Precedence }
import ./lines { appear_in_order }
import ./verdicts { has_lines_of, has_work_of, is_same, judge, may_win }

// A `keeper` is a position in the family.
pub type Finding =
  | original
  | identical(keeper: Size)
  | covered(keeper: Size)
  | needs_attention(Concern)

// How a kept copy stands to its original.
pub type Concern =
  | unreadable(reason: Text)
  | no_original
  | unreadable_original
  | extends(added_lines: Int)
  | diverges(new_lines: Int, first_line_number: Int)
  | rearranged  // Each line is in the original, but not as often or not in that order.
  | binary
  | not_regular   // It or its original is a link, a pipe, a socket or a device.
  | holds_others  // It's a duplicated folder, and something in it is on another list.

spec fn is_kept(finding: Finding) -> Bool { finding is :original | :needs_attention(_) }

// Returns a finding for each member. The original, if there is one, is the first.
pub fn examine(family: [Content], precedence: [Precedence], has_original: Bool) -> List<Finding> {
  require family.size > 0, precedence.size == family.size
  claim result.size == family.size
  claim result.any(finding => is_kept(finding))
  claim every member in 0..family.size {
    (result[member] is :original) == (has_original and member == 0)
  }

  claim every member, finding in result {
    if finding is :identical(keeper) | :covered(keeper) {
      keeper < family.size
        and is_kept(result[keeper])
        and has_work_of(family[keeper], family[member])
    }
  }

  // **Findings are true.** What a person is told of a copy follows from the contents.
  claim every member in 0..family.size {
    match result[member] {
      :original => true
      :identical(keeper) => is_kept(result[keeper]) and is_same(family[keeper], family[member])
      :covered(keeper) => is_kept(result[keeper]) and has_lines_of(family[keeper], family[member])
      :needs_attention(_) => every other in 0..family.size {
        if other != member and is_kept(result[other]) {
          not has_work_of(family[other], family[member])
        }
      }
    }
  }

  // **No version of a binary disappears.** If everything that isn't kept is deleted, each member
  // that isn't text still has its exact contents in the family.
  claim every member in 0..family.size {
    if family[member] is not :text(_) {
      any survivor in 0..family.size {
        is_kept(result[survivor]) and family[survivor] == family[member]
      }
    }
  }

  // **No clock decides.** A copy gives way only to the original, to a copy with more work, or to
  // one that wins without regard to time.
  claim every member in 0..family.size {
    if result[member] is :identical(keeper) | :covered(keeper) {
      result[keeper] is :original
        or not has_work_of(family[member], family[keeper])
        or may_win(family, precedence, keeper, member)
    }
  }

  judged = judge(family, precedence, has_original)
  List.filled_by(family.size, member => match judged[member] {
    :kept if has_original and member == 0 => Finding.original
    :kept => Finding.needs_attention(concern_about(family, member, has_original))
    :identical(keeper) => Finding.identical(keeper)
    :covered(keeper) => Finding.covered(keeper)
  })
}

fn concern_about(family: [Content], member: Size, has_original: Bool) -> Concern {
  if family[member] is :unreadable(reason) { return :unreadable(reason) }
  if not has_original { return :no_original }

  original = family[0]
  content = family[member]
  if original is :unreadable(_) { return :unreadable_original }
  if original is :link(_) | :unopened or content is :link(_) | :unopened { return :not_regular }
  if original is :text(original_text) and content is :text(text) {
    return compare_texts(text.lines(), original_text.lines())
  }

  :binary
}

fn compare_texts(copied: [Str], original: [Str]) -> Concern {
  if appear_in_order(original, copied) { return :extends(copied.size - original.size) }

  known = Set.of(original)
  first_new = copied.find_where(line => not known.has(line)) else return :rearranged
  :diverges(copied.count(line => not known.has(line)), first_new + 1)
}
