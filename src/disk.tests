import system { FakeDisk }
import ./samples { holding }

with Fs, Disk, FileInfo, FileControl = FakeDisk.new()

fn team() -> io.Folder { io.Folder.open_to_read("team") }

fn read_pair(first: [u8], second: [u8]) -> List<Content> {
  Fs.write_file("team/a", first)
  Fs.write_file("team/b", second)
  read_family(team(), ["a", "b"]).0
}

test "the walk follows no link, and skips a folder only at the top" {
  for path in ["team/a", "team/.cache/b", "team/d/.cache/c", "outside/secret"] {
    Fs.write_file(path, "")
  }

  file_details.make_symlink("../outside", "team/link")
  expect list(team(), [".cache"])
    == Listing { files: ["a", "d/.cache/c", "link"], folders: ["d", "d/.cache"] }
}

test "a folder that can't be listed is a gap, and the walk goes on" {
  for path in ["team/locked/a", "team/z"] { Fs.write_file(path, "") }
  file_details.chmod("team/locked", 0)
  expect list(team(), []) == Listing {
    files: ["z"],
    folders: ["locked"],
    gaps: [Gap { path: "locked", reason: "access is denied" }],
  }
}

test "each folder that a deep walk abandons is a gap, and is listed once" {
  for path in ["team/p/d/{"a/".repeat(70)}bottom", "team/p/d/work"] { Fs.write_file(path, "") }
  editor = io.Folder.open_to_edit("team")
  added: Str? = each("p/late", "p/d/late", none)
  var walk = Walk {}
  file_trees.walk_in(team(), entry => {
    if entry.relative_path.ends_with("bottom") {
      if added is some(path) { editor.save(path, "") } else { editor.rename("p", "moved") }
    }

    walk.visit(entry, [])
  })

  listing = walk.finish()
  expect not listing.files.has("p/d/work")
  expect listing.gaps.count(gap => gap.path == "p/d") == 1
  expect Set.of(listing.folders).size == listing.folders.size
}

test "texts are loaded only when the members differ" {
  same: Content = :digest(sha256.sha256("a\n"))
  expect read_pair("a\n", "a\n") == [same, same]
  expect read_pair("é\t\r\n", "") == [holding("é\t\r\n"), holding("")]
}

test "a member shares a text only if it holds just those bytes, whatever the digests said" {
  start = "line\n".repeat(each(0, 20_000))
  Fs.write_file("team/a", "{start}ab")
  var reading = read_digest(team(), "a")
  other = Frozen.of("{start}{each("", "a", "ab", "ax", "abc")}")
  var loaded = Map.of_pairs([(sha256.sha256("{start}ab"), other)])
  reading.load_if_text(team(), edit loaded)
  expect reading.content == holding("{start}ab")
}

test "one control or invalid byte makes a file binary, however late it comes" {
  odd: u8 = each(0, 1, 0x1b, 0x7f, 0xe9)
  bytes = concat(["line\n".repeat(each(0, 20_000)), [odd]])
  expect read_pair("line\n", bytes) == [holding("line\n"), :digest(sha256.sha256(bytes))]
}

test "a character may straddle two reads" {
  long = "語".repeat(50_000)
  expect read_pair("", long) == [holding(""), holding(long)]
}

test "a link gives its target, and a pipe is never opened" {
  Fs.write_file("team/a", "text")
  file_details.make_symlink("a", "team/link")
  file_details.make_pipe("team/pipe", 0o600)
  expect read_family(team(), ["a", "link", "pipe"]).0 == [holding("text"), :link(['a']), :unopened]
}

test "a member that's locked or gone doesn't stop the others from being read" {
  for path in ["team/a", "team/locked"] { Fs.write_file(path, "text") }
  file_details.chmod("team/locked", 0)
  expect read_family(team(), ["locked", "gone", "a"]).0
    == [:unreadable("access is denied"), :unreadable("no such file or folder"), holding("text")]
}

test "a member that has become a folder is unreadable" {
  for path in ["team/a", "team/b/c"] { Fs.write_file(path, "") }
  expect read_family(team(), ["a", "b"]).0 is [:text(""), :unreadable(_)]
}

test "a file that a program is writing isn't trusted" {
  Fs.write_file("team/b", "")
  writer = io.open_to_write("team/b")
  expect read_pair("one\ntwo\n", "one\n") is [:text(_), :unreadable(_)]
  writer.close()
}

test "a stamp holds until its file changes in any way, goes or is opened for writing" {
  for path in ["team/a", "team/b"] { Fs.write_file(path, "text") }
  stamp = try read_family(team(), ["a", "b"]).1[1]
  stamp.confirm(team(), "b")

  editor = io.Folder.open_to_edit("team")
  writer = editor.open_to_write("b")
  expect stamp.confirm(team(), "b") fails io.Error { reason: :busy, .. }

  // This leaves the same size and the same modification time.
  Fs.time += 1_000_000_000
  writer.write_at(0, "next")
  writer.close()
  file_details.set_metadata(editor, "b", modified: stamp.modified)
  expect stamp.confirm(team(), "b") fails io.Error { reason: :changed, .. }

  editor.remove("b")
  expect stamp.confirm(team(), "b") fails io.Error { reason: :missing, .. }
}
