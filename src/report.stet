// Puts a survey into words.
import system
import ./colleagues { Audience, Item, Worklist }
import ./findings { Concern }
import ./folders { Summaries, Summary }
import ./moves { Stuck }
import ./spares { Spare }
import ./survey { ExaminedFamily, Member, Survey }

pub type View = by_colleague | by_family

pub fn text(found: Survey, view: View, audience: Audience) -> Text {
  summaries = folders.summarize(found)
  var sections = List<Text>()
  if unknown_reader_section(found, audience) is some(section) { sections.push(section) }
  sections.append(match view {
    :by_colleague =>
      colleagues.worklists(found, audience).map(list => worklist_section(list, summaries))
    :by_family => folder_sections(summaries, audience) + family_sections(found, audience)
  })

  if sections.is_empty() { "No conflict copies were found.\n" } else { sections.join("\n") }
}

pub fn set_aside_text(
  found: Survey,
  audience: Audience,
  moved: [read Spare],
  is_dry_run: Bool,
) -> Text {
  var lines = if unknown_reader_section(found, audience) is some(notice) {
    "{notice}\n"
  } else {
    ""
  }

  for spare in moved {
    lines.add(match spare {
      :file(each) => spare_entry(each.member, each.keeper)
      :folder(whole) => folder_entry(whole.summary)
    })
  }

  count = moved.sum(spare => spare.file_count())
  lines.add(total_line(if is_dry_run { "Would set aside" } else { "Set aside" }, count))
  if colleagues.worklists(found, audience).any(list => not list.items.is_empty()) {
    lines.add("Some copies still need attention.\n")
  }

  lines
}

pub fn put_back_text(files: [Text], is_dry_run: Bool) -> Text {
  lines = files.sorted_by(path => system.raw_name_bytes(path)).map(path => "  {shown(path)}\n")
  lines.join("") + total_line(if is_dry_run { "Would put back" } else { "Put back" }, files.size)
}

fn total_line(action: Str, count: Int) -> Text { "{action} {count.with_noun("file", "files")}.\n" }

pub fn failures(action: Str, stuck: [Stuck]) -> List<Text> {
  stuck.map(each => {
    (path, obstacle) = (each.path, each.obstacle)
    culprit = if obstacle.path == path.trim_suffix("/") { "" } else { "{shown(obstacle.path)}: " }
    "couldn't {action} {shown(path)}: {culprit}{obstacle.reason}"
  })
}

// This gives the names that were found, so that a misspelled one isn't taken for good news.
fn unknown_reader_section(found: Survey, audience: Audience) -> Text? {
  reader = try audience.reader
  if colleagues.worklists(found, audience).any(list => list.name is not none) { return none }

  everyone = Audience { ..audience, reader: none }
  names = colleagues.worklists(found, everyone).filter_map(list => list.name)
  if names.is_empty() { return none }
  "No conflict copy names {shown(reader)}. They name {shown(names.join(", "))}.\n"
}

fn worklist_section(list: Worklist, summaries: Summaries) -> Text {
  title = shown(list.name else "(no colleague named)")
  copies = list.copy_count.with_noun("copy", "copies")
  var section = "{title}: {copies}, {list.items.size.with_noun("needs", "need")} attention\n"
  for listed in summaries.entries(list.items.sorted_by(item => item.path[..])) {
    section.add(match listed {
      :item(item) => item_entry(item)
      :new_folder(folder) => new_folder_entry(folder)
    })
  }

  section
}

fn item_entry(item: Item) -> Text {
  entry(item.path, explain(item.concern, item.lineage.original))
    + dependents_warning(item.dependents)
}

fn new_folder_entry(folder: Summary) -> Text {
  original = shown(folder.lineage.original)
  entry("{folder.path}/", "no originals of its {folder.new_files} files were found in {original}/")
    + dependents_warning(folder.dependents)
}

// Other colleagues aren't asked about their copies because of this one, so its owner has to know.
fn dependents_warning(count: Int) -> Text {
  if count == 0 { return "" }
  "    also holds the work of {count.with_noun("other copy", "other copies")}\n"
}

fn folder_sections(summaries: Summaries, audience: Audience) -> List<Text> {
  var sections = Map<Text, Text>()
  for _, folder in summaries.by_path {
    if folder.is_duplicate() and audience.is_concerned_by(folder.lineage) {
      original = folder.lineage.original
      sections.get_or_insert(original, "{shown(original)}/\n").add(folder_entry(folder))
    }
  }

  sections.values().sorted()
}

fn folder_state(folder: Summary) -> Str {
  claim (result == "holds nothing new") == folder.is_covered()

  if folder.is_covered() { return "holds nothing new" }
  if folder.has_gap { "couldn't all be read" } else { "needs attention" }
}

fn folder_entry(folder: Summary) -> Text {
  counts = "{folder.identical} identical, {folder.covered} covered, {folder.need_attention} kept"
  entry("{folder.path}/", "{folder_state(folder)}: {counts}")
}

fn family_sections(found: Survey, audience: Audience) -> List<Text> {
  var sections = List<Text>()
  for family in found.families {
    if family.members.any(member => audience.is_concerned_by(member.lineage)) {
      sections.push(family_section(family))
    }
  }

  sections
}

fn family_section(family: ExaminedFamily) -> Text {
  var section = "{shown(family.original)}\n"
  for member in family.members {
    section.add(match member.finding {
      :original => continue
      :identical(keeper) | :covered(keeper) => spare_entry(member, family.members[keeper])
      :needs_attention(concern) =>
        entry(member.path, "needs attention: {explain(concern, family.original)}")
    })
  }

  section
}

fn spare_entry(spare: Member, keeper: Member) -> Text {
  relation = if spare.finding is :identical(_) { "identical to" } else { "covered by" }
  entry(spare.path, "{relation} {shown(keeper.path)}")
}

fn entry(path: Str, remark: Str) -> Text { "  {shown(path)}\n    {remark}\n" }

fn explain(concern: Concern, original_path: Str) -> Text {
  original = shown(original_path)
  match concern {
    :unreadable(reason) => "couldn't be read: {reason}"
    :no_original => "no original was found at {original}"
    :unreadable_original => "its original, {original}, couldn't be read"
    :extends(added) => "has all of {original}, and {added.with_noun("more line", "more lines")}"
    :diverges(count, first) => {
      new_lines = count.with_noun("new line", "new lines")
      "diverges from {original}: {new_lines}, starting at line {first}"
    }
    :rearranged => "reorders or repeats lines of {original}"
    :binary => "differs from {original}, and they aren't both text"
    :not_regular => "may differ from {original}, and they aren't both regular files"
    :holds_others => "holds a copy that needs attention on another list"
  }
}

// Other people choose the names, so one mustn't be able to add a line to the report or command the
// terminal. Different names stay different.
pub fn shown(name: Str) -> Text {
  var escaped = ""
  for char in name.chars {
    if char == '\\' {
      escaped.add(`\\`)
    } else if char.is_unsafe_to_print() {
      for byte in system.raw_name_bytes("{char}") { escaped.add("\\x{byte.hex(2)}") }
    } else {
      escaped.push_char(char)
    }
  }

  escaped
}

expect shown("é\n\u{1b}[2J") == `é\x0a\x1b[2J`
expect shown(`\x0a`) == `\\x0a`
expect shown(system.decode_file_name(['a', 0xff])) == `a\xff`
