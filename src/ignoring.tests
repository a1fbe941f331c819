const both_tools = Naming.new([:dropbox, :syncthing])
const ann = " (Ann's conflicted copy 2027-01-02)"
const device = ".sync-conflict-20270102-093000-AAAAAAA"

fn ignores(name: Str, path: Str) -> Bool {
  var files: List<Text> = [path]
  ignored = take_ignored(edit files, ["{name}"], both_tools)
  expect files + ignored == ["{path}"]
  files.is_empty()
}

test "a name matches an original and all its copies, at any depth" {
  folder = each("", "a/b/", "a{ann}/")
  marks = each("", "{ann}", "{ann}{ann}", "{device}")
  expect ignores("Thumbs.db", "{folder}Thumbs{marks}.db")
  expect ignores(".DS_Store", "{folder}.DS_Store{marks}")
  expect ignores(".DS_Store", "{folder}{marks}.DS_Store")
}

test "a name is compared with all of the file's own, and case matters" {
  name =
    each("plan", "lan.txt", "PLAN.TXT", "cache", "cache*", "pla?.txt", "[p]lan.txt", `\plan.txt`)
  expect not ignores(name, "cache/plan{ann}.txt")
  expect ignores(name, "cache/{name}")
}

test "a star stands for anything or nothing, even a leading dot" {
  expect ignores(each("*", "*.swp", "*plan*", "*.plan.swp**", ".*.*p"), ".plan{device}.swp")
}

test "the words of a mark never match, even if they're all of the name" {
  path = each("plan{ann}.txt", "plan{ann}{device}.txt", "{ann}", "{ann}{ann}")
  expect not ignores(each("*conflict*", "*2027*", "{path}"), path)
}

test "a download has no mark to take out" {
  expect ignores(".syncthing.*.tmp", ".syncthing.plan{device}.txt.tmp")
  expect not ignores(".syncthing.plan.txt.tmp", ".syncthing.plan{device}.txt.tmp")
}

// This tries every run that each star could stand for.
fn fits(name: [Char], file: [Char]) -> Bool {
  first = name.first() else return file.is_empty()
  if first == '*' {
    return fits(name[1..], file) or (not file.is_empty() and fits(name, file[1..]))
  }

  file.first() == first and fits(name[1..], file[1..])
}

test "every short name matches as a plain model says" {
  symbols: List<Text> = ["", "a", "é", "*", "?", `\`]
  texts = symbols.flat_map(a => symbols.flat_map(b => symbols.map(c => a + b + c)))
  names = Set.of(texts).filter(text => not text.is_empty())
  for name in names {
    for file in names {
      expect ignores(name, file) == fits(name.char_list(), file.char_list())
    }
  }
}
