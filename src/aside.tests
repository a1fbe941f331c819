import system { FakeDisk }

with Fs, Disk, FileInfo, FileControl = FakeDisk.new()

// /tmp is a file system of its own.
fn lay_out() {
  Fs.write_file("home/team/d/a", "")
  Fs.write_file("full/.hidden", "")
  io.make_folders("empty")
  io.make_folders("/tmp/empty")
  file_details.make_symlink("home/team", "shortcut")
  file_details.make_symlink("/tmp", "far")
  file_details.make_symlink("home/team/new", "dangling")
}

test "an empty or missing folder will do for setting aside" {
  lay_out()
  dir: Setting = each("empty", "new", "new/", "./empty/.//b", "home/team2", "shortcut/../new")
  check_for_setting_aside("{dir}", "home/team")
  check_for_setting_aside("/here/empty/a", "home/team")
  expect check_for_setting_aside("full", "home/team") fails Refusal.not_empty
  check_for_putting_back("full", "home/team")
}

test "the shared folder, and what's in it or around it, are refused under any spelling" {
  lay_out()
  dir: Path = each(
    "home/team",
    "shortcut",
    "empty/../home/team/.",
    "/here/home/team/d",
    "shortcut/new/a",
    "home",
    "shortcut/..",
    ".",
    "/",
  )
  shared: Path = each("home/team", "shortcut/")
  expect check_for_setting_aside(dir, shared) fails Refusal.overlaps
  expect check_for_putting_back(dir, shared) fails Refusal.overlaps
}

test "another file system is refused, even for a missing folder" {
  lay_out()
  dir: Path = each("/tmp/empty", "/tmp/new", "far/new")
  expect check_for_setting_aside(dir, "home/team") fails Refusal.other_file_system
  expect check_for_putting_back("far/empty", "home/team") fails Refusal.other_file_system
}

test "another mount of the same disk is refused" {
  lay_out()
  for mount in [1, 2] {
    FileInfo.id_of.answer_next(:ok(unix.FileIdentity { mount, created: none }))
  }

  expect check_for_setting_aside("empty", "home/team") fails Refusal.other_file_system
}

test "a path that can't be a folder is refused" {
  lay_out()
  dir: Path = each("full/.hidden", "full/.hidden/a", "dangling", "new/../shortcut/a")
  expect check_for_setting_aside(dir, "home/team") fails io.Error { .. }
  expect check_for_putting_back(dir, "home/team") fails io.Error { .. }
  expect check_for_putting_back("new", "home/team") fails io.Error { reason: :missing, .. }
}

test "a folder whose parent is missing is refused" {
  lay_out()
  dir: Setting =
    each("new/a", "./new/./a//b", "/here/new/a", "/tmp/new/a/b", "far/new/a", "dangling/a")
  expect check_for_setting_aside("{dir}", "home/team") fails Refusal.no_parent
  expect check_for_putting_back("{dir}", "home/team") fails io.Error { reason: :missing, .. }
}
