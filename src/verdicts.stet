// Decides which members of a family are kept. It sees their contents and their precedence, and
// neither has a clock time in it.
import ./contents { Content }
import ./families { Precedence }
import ./lines { appear_in_order, is_subsequence }

// A `keeper` is the position in the family of the member that has this one's work.
pub type Verdict = kept | identical(keeper: Size) | covered(keeper: Size)

// Nothing is lost by giving up `spare` while `keeper` stays.
pub spec fn has_work_of(keeper: Content, spare: Content) -> Bool {
  is_same(keeper, spare) or has_lines_of(keeper, spare)
}

pub spec fn is_same(a: Content, b: Content) -> Bool {
  a == b and a is not :unopened | :unreadable(_)
}

pub spec fn has_lines_of(keeper: Content, spare: Content) -> Bool {
  keeper is :text(whole) and spare is :text(part) and is_subsequence(part.lines(), whole.lines())
}

// Of two members that hold the same work, `keeper` may be the one that stays.
pub spec fn may_win(family: [Content], precedence: [Precedence], keeper: Int, spare: Int) -> Bool {
  precedence[keeper] < precedence[spare]
    or (precedence[keeper] == precedence[spare]
      and (family[keeper] == family[spare]
        or (family[keeper] is :text(kept)
          and family[spare] is :text(given_up)
          and kept < given_up)))
}

spec fn is_justified(family: [Content], keepers: [Size], member: Int, verdict: Verdict) -> Bool {
  match verdict {
    :kept => true
    :identical(keeper) => keepers.has(keeper) and is_same(family[keeper], family[member])
    :covered(keeper) => keepers.has(keeper) and has_lines_of(family[keeper], family[member])
  }
}

// Returns a verdict for each member. The original, if there is one, is the first.
pub fn judge(family: [Content], precedence: [Precedence], has_original: Bool) -> List<Verdict> {
  require family.size > 0, precedence.size == family.size
  claim result.size == family.size

  // **Nothing is lost.** A member is given up only for a kept one that's identical, or, if both are
  // text, has all its lines in order.
  claim every member in 0..family.size {
    match result[member] {
      :kept => true
      :identical(keeper) => result[keeper] == :kept and is_same(family[keeper], family[member])
      :covered(keeper) => result[keeper] == :kept and has_lines_of(family[keeper], family[member])
    }
  }

  // **Every family keeps a member,** and always its original.
  claim result.has(:kept)
  claim if has_original { result[0] == :kept }

  // **Lists are short.** No copy is kept whose work is all in another kept member.
  claim every member in 0..family.size {
    every other in 0..family.size {
      if member != other and result[member] == :kept and result[other] == :kept {
        (has_original and member == 0) or not has_work_of(family[other], family[member])
      }
    }
  }

  // **No clock decides.** Between copies that hold the same work, precedence decides, and then
  // their bytes. The order of `family` can only choose between copies that are alike in both.
  claim every member in 0..family.size {
    if result[member] is :identical(keeper) | :covered(keeper) {
      (has_original and keeper == 0)
        or not has_work_of(family[member], family[keeper])
        or may_win(family, precedence, keeper, member)
    }
  }

  versions = versions_in(family)
  lines_of = lines_of_each(family, versions)
  order = judging_order(family, lines_of, precedence, has_original)
  var verdicts = List.filled(family.size, Verdict.kept), keepers = List<Size>()
  for turn, member in order {
    invariant every keeper in keepers {
      keeper < family.size and verdicts[keeper] == :kept and order[..turn].has(keeper)
    }

    invariant every done in 0..turn {
      if verdicts[order[done]] == :kept { keepers.has(order[done]) }
    }

    invariant every each in 0..family.size { is_justified(family, keepers, each, verdicts[each]) }
    invariant every later in 0..turn {
      every earlier in 0..later {
        if verdicts[order[earlier]] == :kept and verdicts[order[later]] == :kept {
          not has_work_of(family[order[earlier]], family[order[later]])
        }
      }
    }

    invariant every each in 0..family.size {
      if verdicts[each] is :identical(keeper) | :covered(keeper) {
        (has_original and keeper == 0)
          or not has_work_of(family[each], family[keeper])
          or may_win(family, precedence, keeper, each)
      }
    }

    verdicts[member] = judge_member(family, lines_of, keepers, member)
    if verdicts[member] == :kept { keepers.push(member) }
  }

  // The loop rules out an earlier keeper covering a later one. A later one has no more lines, so it
  // could only cover an earlier copy that covers it too.
  prove every later in 0..order.size {
    every earlier in 0..later {
      if verdicts[order[earlier]] == :kept and verdicts[order[later]] == :kept {
        (has_original and earlier == 0)
          or not has_work_of(family[order[later]], family[order[earlier]])
      }
    }
  } by {
    covering_is_mutual(family[order[later]], family[order[earlier]])
  }

  verdicts
}

// Each text is split once, however many members hold it or are compared with it.
type Version { text: Str, lines: List<Str> }
  claim @lines == @text.lines()

fn versions_in(family: [Content]) -> List<Version> {
  claim are_versions_in(result, family)

  var texts = family.map(text_of)
  texts.sort()
  texts.dedup()
  texts.map(text => Version { text, lines: text.lines() })
}

spec fn are_versions_in(versions: [Version], family: [Content]) -> Bool {
  texts = versions.map(version => version.text)
  texts.is_sorted() and every content in family { texts.has(text_of(content)) }
}

fn lines_of_each(family: [Content], versions: [Version]) -> List<[Str]> {
  proved require are_versions_in(versions, family)
  claim are_lines_of(result, family)

  family.map(content => {
    at = versions.partition_point(version => version.text < text_of(content))
    versions[at].lines[..]
  })
}

spec fn are_lines_of(lines_of: [[Str]], family: [Content]) -> Bool {
  lines_of.size == family.size and every member in 0..family.size {
    if family[member] is :text(text) {
      lines_of[member] == text.lines()
    } else {
      lines_of[member].size == 0
    }
  }
}

// The original goes first and then the longer texts, so whatever could cover a member is judged
// before it.
fn judging_order(
  family: [Content],
  lines_of: [[Str]],
  precedence: [Precedence],
  has_original: Bool,
) -> List<Size> {
  require lines_of.size > 0, family.size == lines_of.size, precedence.size == lines_of.size
  claim result.size == lines_of.size
  claim every member in result { member < lines_of.size }
  claim every member in 0..lines_of.size { result.has(member) }
  claim if has_original { result[0] == 0 }
  claim every later in 0..result.size {
    every earlier in 0..later {
      result[earlier] != result[later]
        and ((has_original and earlier == 0)
          or lines_of[result[earlier]].size >= lines_of[result[later]].size)
    }
  }

  claim every later in 0..result.size {
    every earlier in 0..later {
      (first, second) = (result[earlier], result[later])
      (has_original and first == 0)
        or lines_of[first].size > lines_of[second].size
        or (precedence[first], text_of(family[first]))
          <= (precedence[second], text_of(family[second]))
    }
  }

  var order = List.filled_by(lines_of.size, member => Size(member))
  order.sort_by(
    member => (
      not (has_original and member == 0),
      -lines_of[member].size,
      precedence[member],
      text_of(family[member]),
    )
  )
  order
}

fn text_of(content: Content) -> Str {
  if content is :text(text) { text } else { "" }
}

fn judge_member(family: [Content], lines_of: [[Str]], keepers: [Size], member: Size) -> Verdict {
  proved require are_lines_of(lines_of, family)
  proved require member < family.size, every keeper in keepers { keeper < family.size }
  claim is_justified(family, keepers, member, result)
  claim if result == :kept {
    every keeper in keepers { not has_work_of(family[keeper], family[member]) }
  }

  for keeper in keepers {
    if family[member].is_identical_to(family[keeper]) { return :identical(keeper) }
    are_text = family[member] is :text(_) and family[keeper] is :text(_)
    if are_text and appear_in_order(lines_of[member], lines_of[keeper]) { return :covered(keeper) }
  }

  :kept
}

proof fn covering_is_mutual(shorter: Content, longer: Content) {
  claim if has_work_of(shorter, longer) and not has_work_of(longer, shorter) {
    shorter is :text(a) and longer is :text(b) and a.lines().size > b.lines().size
  }

  if shorter is :text(a) and longer is :text(b) { lines.mutual_if_no_shorter(b.lines(), a.lines()) }
}
