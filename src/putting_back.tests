import system { FakeDisk }
import ./patterns

with Fs, Disk, FileInfo, FileControl = FakeDisk.new()

// A path that ends with a slash is an empty folder.
fn plant(paths: [Str]) {
  io.make_folders("team")
  here = io.Folder.open_to_edit(".")
  for path in paths {
    if path.strip_suffix("/") is some(folder) {
      here.make_folders(folder)
    } else {
      Fs.write_file(path, path)
    }
  }
}

fn plan_for_team() -> Plan {
  plan("team", "spare", Naming.new(own_patterns: [patterns.parse(`{name}~{who}`)]), [".store"])
}

fn put_back() -> Progress { carry_out("team", "spare", plan_for_team()) }
fn names_in(top: Path) -> List<Text> { io.walk(top, _ => true).map(entry => entry.name) }

test "copies go back, and just the folders that this empties are removed" {
  plant(["spare/d/e/a~Ann", "spare/f/b~Ann", "spare/f/mine", "spare/g/", "spare/.store/c~Ann"])
  expect put_back() == Progress { files: ["d/e/a~Ann", "f/b~Ann"] }
  expect names_in("team") == ["d", "d/e", "d/e/a~Ann", "f", "f/b~Ann"]
  expect names_in("spare") == [".store", ".store/c~Ann", "f", "f/mine", "g"]
}

test "a duplicated folder goes back whole, even if part of it is read-only" {
  plant(["spare/p/d~Ann/e/a", "spare/p/d~Ann/f/"])
  file_details.chmod("spare/p/d~Ann/e", 0o500)
  expect put_back() == Progress { files: ["p/d~Ann/e/a"] }
  expect names_in("team/p/d~Ann") == ["e", "e/a", "f"] and names_in("spare").is_empty()
  expect file_details.metadata("team/p/d~Ann/e", follow: false)?.mode == 0o500
}

test "a duplicated folder is merged with the one that's there, empty folders included" {
  plant(["spare/d~Ann/a", "spare/d~Ann/b", "spare/d~Ann/e/f/", "spare/d~Ann/g/", "spare/h~Ann/"])
  plant(["team/d~Ann/b", "team/d~Ann/e/f/", "team/h~Ann/"])
  progress = put_back()
  expect progress.files == ["d~Ann/a"] and progress.stuck.map(each => each.path) == ["d~Ann/b"]
  expect names_in("team/d~Ann") == ["a", "b", "e", "e/f", "g"]
  expect names_in("spare") == ["d~Ann", "d~Ann/b"]
  expect io.read_text("team/d~Ann/b") == "team/d~Ann/b"
}

test "a link in the path, or in a folder's place, isn't followed" {
  plant(["spare/d~Ann/a", "spare/p/b~Ann", "spare/p/e~Ann/c", "team/other/e~Ann/"])
  file_details.make_symlink("other", "team/d~Ann")
  file_details.make_symlink("other", "team/p")
  expect put_back().stuck.map(each => each.path) == ["d~Ann/", "p/e~Ann/", "p/b~Ann"]
  expect names_in("team/other") == ["e~Ann"]
}

test "what can't be listed stays, and the rest of its folder goes back" {
  plant(["spare/d~Ann/a", "spare/d~Ann/locked/b"])
  file_details.chmod("spare/d~Ann/locked", 0)
  expect plan_for_team().gaps.map(gap => gap.path) == ["d~Ann/locked"]
  expect put_back() == Progress { files: ["d~Ann/a"] }
  expect names_in("team") == ["d~Ann", "d~Ann/a"]
}

test "an emptied folder that can't be removed is reported once" {
  plant(["spare/d/a~Ann", "spare/d/b~Ann"])
  file_details.chmod("spare", 0o500)
  progress = put_back()
  expect progress.files.size == 2 and progress.unremoved.map(each => each.path) == ["d/"]
}
