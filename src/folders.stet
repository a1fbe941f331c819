// Sums up each duplicated folder, and each folder inside one, from the findings on its files.
import ./families { Lineage }
import ./survey { Member, Survey }

// The counts cover everything below the folder, however deep.
pub data Summary {
  path: Text,
  lineage: Lineage,
  identical: Int = 0,
  covered: Int = 0,
  need_attention: Int = 0,
  // those that need attention, and have no original and no conflict of their own
  new_files: Int = 0,
  dependents: Int = 0,
  has_gap: Bool = false,
}

pub type Summaries { pub readonly by_path: Map<Text, Summary> }

pub fn summarize(found: Survey) -> Summaries {
  var by_path = Map.of(
    found.copied_folders,
    folder => (folder.path, Summary { path: folder.path, lineage: folder.lineage }),
  )
  for family in found.families {
    for member in family.members {
      for folder in folders_above(member.path) {
        if edit by_path.get(folder) is some(summary) { summary.add(member) }
      }
    }
  }

  for gap in found.gaps {
    inside_gap = "{gap.path}/"  // The gap may be the folder itself.
    for folder in folders_above(inside_gap) {
      if edit by_path.get(folder) is some(summary) { summary.has_gap = true }
    }
  }

  Summaries { by_path }
}

fn Summary.add(edit self, member: Member) {
  @dependents += member.dependents
  match member.finding {
    :original => panic("everything in a duplicated folder is a copy")
    :identical(_) => @identical += 1
    :covered(_) => @covered += 1
    :needs_attention(concern) => {
      @need_attention += 1
      if concern is :no_original and member.lineage.conflicts == @lineage.conflicts {
        @new_files += 1
      }
    }
  }
}

fn Summary.file_count(self) -> Int { @identical + @covered + @need_attention }

// Whether the folder's own name marks a conflict, and not just the name of one above it.
pub fn Summary.is_duplicate(self) -> Bool { @lineage.latest_copy == @path }

// Nothing in a covered folder is kept, so all that its files rely on is outside it.
pub fn Summary.is_covered(self) -> Bool { @need_attention == 0 and not @has_gap }

// The outermost folder around `path` that holds several new files and nothing else. One line about
// it says as much as a line about each of them.
pub fn Summaries.new_folder_around(self, path: Str) -> read Summary? {
  for folder in folders_above(path) {
    summary = @by_path.get(folder) else continue
    is_all_new = summary.new_files == summary.file_count() and not summary.has_gap
    if is_all_new and summary.new_files > 1 { return summary }
  }

  none
}

// The outermost comes first.
fn folders_above(path: Str) -> List<Str> {
  var above = List<Str>()
  for at, byte in path.bytes {
    if byte == '/' { above.push(path[..at]) }
  }

  above
}

expect folders_above("a/b/c") == ["a", "a/b"]
