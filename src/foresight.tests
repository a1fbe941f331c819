import system { FakeDisk, FsError }
import unix { FakeProcess }

with Fs, Disk, FileInfo, FileControl = FakeDisk.new()

fn failure_of(attempt: fn() fails io.Error) -> FsError? {
  attempt() catch e { return e.reason }
  none
}

type Hindrance =
  | nothing
  | name_taken
  | link_in_path
  | file_in_path
  | source_locked
  | target_locked
  | itself_locked
  | source_mounted
  | target_mounted

test "a move fails just as was foreseen" {
  path = each("d/a", "d/e/a")
  Fs.write_file("team/{path}{each("", "/inner")}", "")
  io.make_folders("spare")
  team = io.Folder.open_to_edit("team")
  hindrance = each(Hindrance.all)
  match hindrance {
    :nothing => {}
    :name_taken => Fs.write_file("spare/{path}", "")
    :link_in_path => file_details.make_symlink(".", "spare/d")
    :file_in_path => Fs.write_file("spare/d", "")
    :source_locked => file_details.set_metadata(team, folder_and_name(path).0, mode: 0o500)
    :target_locked => file_details.chmod("spare", 0o500)
    :itself_locked => file_details.set_metadata(team, path, mode: 0o500)
    :source_mounted => Fs.mount("team/d")
    :target_mounted => {
      io.make_folders("spare/d")
      Fs.mount("spare/d")
    }
  }

  foreseen = failure_of(() => check_move(Side.new("team"), Side.new("spare"), path))
  expect failure_of(() => moves.move(team, io.Folder.open_to_edit("spare"), path)) == foreseen
  if hindrance != :itself_locked { expect (foreseen is none) == (hindrance == :nothing) }
}

// The parent belongs to user 7 and group 70. `bit` is the one that lets this user write there.
table Maker      | user: Int | group: Int | other_group: Int | bit: Int? {
  root           | 0         | 0          | 0                | none
  owner          | 7         | 70         | 70               | 0o200
  by_main_group  | 8         | 70         | 80               | 0o020
  by_other_group | 8         | 80         | 70               | 0o020
  stranger       | 8         | 80         | 80               | 0o002
}

test "the parent's mode says who can make a folder" with Process = FakeProcess.new() {
  (maker, bits) = (each(Maker.all), each(0, 0o200, 0o020, 0o002, 0o022, 0o202, 0o220))
  io.make_folders("team")
  io.make_folders("parent")
  file_details.chmod("parent", 0o555 | bits)
  file_details.chown("parent", 7, 70)
  Process.own_user = maker.user
  Process.own_group = maker.group
  Process.own_groups = [maker.other_group]

  expected: FsError? = if maker.bit is some(bit) and (bits & bit) == 0 { :denied } else { none }
  expect failure_of(() => check_making("parent/spare", "team")) == expected
}

test "nobody can make a folder on a read-only disk" with Process = FakeProcess.new() {
  FileInfo.check_access.answer_next(:failed(:read_only))
  expect failure_of(() => check_making("spare", "team")) == :read_only
}
