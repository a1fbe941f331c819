// Sums up each duplicated folder, and each folder inside one, from the findings on its files.
import ./colleagues { Item }
import ./disk { Gap }
import ./families { Lineage }
import ./survey { ExaminedFamily, Member, Survey }

// The counts cover everything below the folder, however deep.
pub data Summary {
  path: Text,
  lineage: Lineage,
  identical: Int = 0,
  covered: Int = 0,
  need_attention: Int = 0,
  // those that need attention, and have no original and no conflict of their own
  new_files: Int = 0,
  dependents: Int = 0,
  has_gap: Bool = false,
}

pub type Summaries { pub readonly by_path: Map<Text, Summary> }
  claim every path, summary in @by_path { summary.path == path }

// What takes one place on a colleague's list.
pub type Entry = item(Item) | new_folder(Summary)

pub spec fn is_inside(path: [u8], folder: [u8]) -> Bool {
  folder.size < path.size and path[..folder.size] == folder and path[folder.size] == '/'
}

// The outermost comes first.
pub fn folders_on(path: Str) -> List<Text> {
  claim every folder: Text { result.has(folder) == is_inside(path, folder) }

  var folders = List<Text>()
  for at, byte in path.bytes {
    if byte == '/' { folders.push(path[..at]) }
  }

  folders
}

pub spec fn was_all_seen(folder: Str, gaps: [Gap]) -> Bool {
  every gap in gaps { gap.path != folder and not is_inside(gap.path, folder) }
}

pub spec fn keeps_nothing(folder: Str, members: [Member]) -> Bool {
  every member in members {
    if is_inside(member.path, folder) { member.finding is :identical(_) | :covered(_) }
  }
}

spec fn is_new_in(member: Member, folder: Lineage) -> Bool {
  member.finding is :needs_attention(:no_original) and member.lineage.conflicts == folder.conflicts
}

// The summary's counts are of those `members` that are in its folder.
spec fn counts(summary: Summary, members: [Member]) -> Bool {
  inside = members.filter(member => is_inside(member.path, summary.path))
  summary.identical == inside.count(member => member.finding is :identical(_))
    and summary.covered == inside.count(member => member.finding is :covered(_))
    and summary.need_attention == inside.count(member => member.finding is :needs_attention(_))
    and summary.identical + summary.covered + summary.need_attention == inside.size
    and summary.new_files == inside.count(member => is_new_in(member, summary.lineage))
    and summary.dependents == inside.sum(member => member.dependents)
}

spec fn all_count(by_path: Map<Text, Summary>, members: [Member]) -> Bool {
  every path, summary in by_path { summary.path == path and counts(summary, members) }
}

pub spec fn members_of(families: [ExaminedFamily]) -> [Member] {
  families.flat_map(family => family.members)
}

pub fn summarize(found: Survey) -> Summaries {
  claim every folder in found.copied_folders { result.by_path.has(folder.path) }
  claim all_count(result.by_path, members_of(found.families))
  claim every path, summary in result.by_path {
    summary.has_gap == not was_all_seen(path, found.gaps)
  }

  // **A covered folder can go.** It's covered just when all of it was seen and nothing in it is
  // kept.
  claim every path, summary in result.by_path {
    summary.is_covered()
      == (was_all_seen(path, found.gaps) and keeps_nothing(path, members_of(found.families)))
  }

  // **One entry hides no other news.** A folder that takes one entry was all seen, and each file in
  // it needs attention only for lack of an original, and has no conflict of its own.
  claim every path, summary in result.by_path {
    if summary.is_all_new() {
      was_all_seen(path, found.gaps) and every member in members_of(found.families) {
        if is_inside(member.path, path) { is_new_in(member, summary.lineage) }
      }
    }
  }

  var by_path = Map.of(
    found.copied_folders,
    folder => (folder.path, Summary { path: folder.path, lineage: folder.lineage }),
  )
  spec blank = by_path
  for at, family in found.families {
    invariant all_count(by_path, members_of(found.families[..at]))
      and have_same_gaps(by_path, blank)

    for done, member in family.members {
      invariant all_count(by_path, members_of(found.families[..at]) + family.members[..done])
        and have_same_gaps(by_path, blank)

      add_member(
        edit by_path,
        member,
        proof_only(members_of(found.families[..at]) + family.members[..done]),
      )
    }
  }

  for at, gap in found.gaps {
    invariant all_count(by_path, members_of(found.families))
    invariant every path, _ in blank { by_path.has(path) }
    invariant every path, summary in by_path {
      summary.has_gap == not was_all_seen(path, found.gaps[..at])
    }

    add_gap(edit by_path, gap)
  }

  prove every path, summary in by_path {
    if summary.is_all_new() {
      every member in members_of(found.families) {
        if is_inside(member.path, path) { is_new_in(member, summary.lineage) }
      }
    }
  } by {
    all_are_new(summary, members_of(found.families))
  }

  // The prover can do without this step, but only by a long search.
  prove every _, summary in by_path {
    (summary.need_attention == 0) == keeps_nothing(summary.path, members_of(found.families))
  } by {
    none_is_kept(summary, members_of(found.families))
  }

  Summaries { by_path }
}

proof fn none_is_kept(summary: Summary, members: [Member]) {
  claim if counts(summary, members) {
    (summary.need_attention == 0) == keeps_nothing(summary.path, members)
  }
}

proof fn all_are_new(summary: Summary, members: [Member]) {
  claim if counts(summary, members) and summary.is_all_new() {
    every member in members {
      if is_inside(member.path, summary.path) { is_new_in(member, summary.lineage) }
    }
  }
}

spec fn have_same_gaps(a: Map<Text, Summary>, b: Map<Text, Summary>) -> Bool {
  every path: Text { a.get(path)?.has_gap == b.get(path)?.has_gap }
}

fn add_member(edit by_path: Map<Text, Summary>, member: Member, earlier: ProofOnly<[Member]>) {
  proved require all_count(by_path, earlier)
  claim all_count(by_path, earlier + [member])
  claim have_same_gaps(by_path, old by_path)

  for at, byte in member.path.bytes {
    invariant have_same_gaps(by_path, old by_path)
    invariant every path, summary in by_path {
      summary.path == path
        and if path.size < at or not is_inside(member.path, path) {
          counts(summary, earlier + [member])
        } else {
          counts(summary, earlier)
        }
    }

    if byte == '/' and edit by_path.get(member.path[..at]) is some(summary) { summary.add(member) }
  }
}

fn add_gap(edit by_path: Map<Text, Summary>, gap: Gap) {
  claim every path, _ in old by_path { by_path.has(path) }
  claim every path, summary in by_path {
    (old by_path).get(path) is some(before)
      and summary == Summary {
        ..before,
        has_gap: before.has_gap or gap.path == path or is_inside(gap.path, path),
      }
  }

  inside_gap = "{gap.path}/"  // The gap may be the folder itself.
  for at, byte in inside_gap.bytes {
    invariant every path, _ in old by_path { by_path.has(path) }
    invariant every path, summary in by_path {
      (old by_path).get(path) is some(before)
        and summary == Summary {
          ..before,
          has_gap: before.has_gap or (path.size < at and is_inside(inside_gap, path)),
        }
    }

    if byte == '/' and edit by_path.get(inside_gap[..at]) is some(summary) {
      summary.has_gap = true
    }
  }
}

fn Summary.add(edit self, member: Member) {
  @dependents += member.dependents
  match member.finding {
    :original => panic("everything in a duplicated folder is a copy")
    :identical(_) => @identical += 1
    :covered(_) => @covered += 1
    :needs_attention(concern) => {
      @need_attention += 1
      if concern is :no_original and member.lineage.conflicts == @lineage.conflicts {
        @new_files += 1
      }
    }
  }
}

// Whether the folder's own name marks a conflict, and not just the name of one above it.
pub fn Summary.is_duplicate(self) -> Bool { @lineage.latest_copy == @path }

// Nothing in a covered folder is kept, so all that its files rely on is outside it.
pub fn Summary.is_covered(self) -> Bool { @need_attention == 0 and not @has_gap }

// It holds several new files and nothing else. One line about it says as much as a line about each
// of them.
pub fn Summary.is_all_new(self) -> Bool {
  @new_files > 1
    and @new_files == @need_attention
    and @identical == 0
    and @covered == 0
    and not @has_gap
}

spec fn stands_for(entry: Entry, item: Item, summaries: Summaries) -> Bool {
  match entry {
    :item(listed) => listed == item
    :new_folder(folder) => summaries.by_path.get(folder.path) == folder
      and folder.is_all_new()
      and is_inside(item.path, folder.path)
  }
}

// Puts one entry in place of all the items in a folder of new files.
pub fn Summaries.entries(self, items: [Item]) -> List<Entry> {
  // **No item is dropped,** and no entry is made up.
  claim every item in items {
    any entry in result { stands_for(entry, item, self) }
  }

  claim every entry in result {
    any item in items { stands_for(entry, item, self) }
  }

  var entries = List<Entry>(), listed_folders = Set<Text>()
  for item in items {
    invariant every path in listed_folders {
      @by_path.get(path) is some(folder) and entries.has(:new_folder(folder))
    }

    if @new_folder_around(item.path) is some(folder) {
      if listed_folders.add(folder.path) { entries.push(:new_folder(folder)) }
    } else {
      entries.push(:item(item))
    }
  }

  entries
}

// The outermost folder of new files around `path`.
fn Summaries.new_folder_around(self, path: Str) -> read Summary? {
  claim if result is some(folder) {
    @by_path.get(folder.path) == folder and folder.is_all_new() and is_inside(path, folder.path)
  }

  for at, byte in path.bytes {
    if byte == '/' and @by_path.get(path[..at]) is some(folder) and folder.is_all_new() {
      return folder
    }
  }

  none
}
