// Tells which files `--ignore` leaves out of a survey.
import glob
import ./families { folder_and_name }
import ./tools { Naming }

// `*` stands for any run of characters, and everything else for itself.
pub type IgnoredName = Text
  where not it.is_empty(), "can't be empty", not it.has('/'), "can't have a slash"

// Removes the files that match one of `names`, and returns them.
pub fn take_ignored(edit files: List<Text>, names: [IgnoredName], naming: Naming) -> List<Text> {
  // **Just the files that match are left out,** and each of those is remembered.
  claim files == (old files).filter(path => not is_ignored(path, names, naming))
  claim result == (old files).filter(path => is_ignored(path, names, naming))

  if names.is_empty() { return [] }

  var ignored = List<Text>()
  for path in replace(edit files, []) {
    if is_ignored(path, names, naming) { ignored.push(path) } else { files.push(path) }
  }

  ignored
}

fn as_wildcard(name: Str) -> Text { name.replace(`\`, `\\`).replace("?", `\?`) }

// A family's members all have one name without their marks, so it's ignored whole or not at all.
fn is_ignored(path: Str, names: [IgnoredName], naming: Naming) -> Bool {
  unmarked = without_marks(folder_and_name(path).1, naming)
  names.any(name => glob.matches_wildcard(as_wildcard(name), unmarked))
}

fn without_marks(name: Str, naming: Naming) -> Text {
  var rest: Text = name
  while naming.match_latest(rest, :file) is some(undone) { rest = undone.source }
  rest
}
