// Puts a survey into words.
import system
import ./findings { Concern }
import ./survey { ExaminedFamily }

pub fn family_section(family: ExaminedFamily) -> Text {
  var section = "{shown(family.original)}\n"
  for member in family.members {
    remark: Text = match member.finding {
      :original => continue
      :identical(keeper) => "identical to {shown(family.members[keeper].path)}"
      :covered(keeper) => "covered by {shown(family.members[keeper].path)}"
      :needs_attention(concern) => "needs attention: {explain(concern, family.original)}"
    }

    section.add("  {shown(member.path)}\n    {remark}\n")
  }

  section
}

fn explain(concern: Concern, original_path: Str) -> Text {
  original = shown(original_path)
  match concern {
    :unreadable(reason) => "couldn't be read: {reason}"
    :no_original => "no original was found at {original}"
    :unreadable_original => "its original, {original}, couldn't be read"
    :extends(added) => "has all of {original}, and {added.with_noun("more line", "more lines")}"
    :diverges(count, first) => "diverges from {original}: {count.with_noun("new line", "new lines")}, starting at line {first}"
    :rearranged => "reorders or repeats lines of {original}"
    :binary => "differs from {original}, and they aren't both text"
    :not_regular => "may differ from {original}, and they aren't both regular files"
  }
}

// Other people choose the names, so one mustn't be able to add a line to the report or command the
// terminal. Different names stay different.
pub fn shown(name: Str) -> Text {
  var escaped = ""
  for char in name.chars {
    if char == '\\' {
      escaped.add(`\\`)
    } else if char.is_unsafe_to_print() {
      for byte in system.raw_name_bytes("{char}") { escaped.add("\\x{byte.hex(2)}") }
    } else {
      escaped.push_char(char)
    }
  }

  escaped
}

expect shown("é\n\u{1b}[2J") == `é\x0a\x1b[2J`
expect shown(`\x0a`) == `\\x0a`
expect shown(system.decode_file_name(['a', 0xff])) == `a\xff`
