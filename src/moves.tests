import system { FakeDisk }

with Fs, Disk, FileInfo, FileControl = FakeDisk.new()

fn move_aside(path: Str) {
  move(io.Folder.open_to_edit("team"), io.Folder.open_or_create("spare"), path)
}

fn names_in(top: Path) -> List<Text> { io.walk(top, _ => true).map(entry => entry.name) }

test "a move makes the folders on its path, as private as those that it left" {
  Fs.write_file("team/d/e/a", "text")
  file_details.chmod("team/d", 0o500)
  move_aside("d/e/a")
  expect names_in("team") == ["d", "d/e"] and io.read_text("spare/d/e/a") == "text"
  expect file_details.metadata("spare/d", follow: false)?.mode == 0o700
  expect file_details.metadata("spare/d/e", follow: false)?.mode == 0o755
}

test "a move replaces nothing, not even an empty folder or a link that leads nowhere" {
  Fs.write_file(each("team/a", "team/a/b"), "text")
  io.make_folders("spare")
  match each(0..3) {
    0 => Fs.write_file("spare/a", "")
    1 => io.make_folders("spare/a")
    else => file_details.make_symlink("nowhere", "spare/a")
  }

  expect move_aside("a") fails io.Error { reason: :exists, .. }
  expect io.exists("team/a")
}

test "a move goes through no link or file" {
  path = each("d/a", "d/e/a", "d/e/f/a")
  Fs.write_file("team/{path}", "text")
  io.make_folders("spare/other/e")
  file_details.make_symlink("other", "spare/d")
  expect move_aside(path) fails io.Error { reason: :link, .. }

  io.remove("spare/d")
  Fs.write_file("spare/d", "")
  expect move_aside(path) fails io.Error { reason: :not_folder, .. }
  expect names_in("spare") == ["d", "other", "other/e"]
}

test "a failed move removes just the folders that it made" {
  Fs.write_file("team/d/e/f/a", "text")
  io.make_folders("spare/d")
  file_details.chmod("team/d/e/f", 0o500)
  expect move_aside("d/e/f/a") fails io.Error { reason: :denied, .. }
  expect names_in("spare") == ["d"]
}

test "emptied folders are removed, up to one that holds something, or the top" {
  io.make_folders("spare/d/e/f")
  io.make_folders("spare/d/g")
  top = io.Folder.open_to_edit("spare")
  remove_emptied(top, "d/e/f")
  expect names_in("spare") == ["d", "d/g"]
  remove_emptied(top, "d/g")
  expect names_in("spare").is_empty()
}
