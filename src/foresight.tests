import system { FakeDisk, FsError }

with Fs, Disk, FileInfo, FileControl = FakeDisk.new()

fn failure_of(attempt: fn() fails io.Error) -> FsError? {
  attempt() catch e { return e.reason }
  none
}

type Hindrance =
  | nothing
  | name_taken
  | link_in_path
  | file_in_path
  | source_locked
  | target_locked
  | itself_locked
  | source_mounted
  | target_mounted

test "a move fails just as was foreseen" {
  path = each("d/a", "d/e/a")
  Fs.write_file("team/{path}{each("", "/inner")}", "")
  io.make_folders("spare")
  team = io.Folder.open_to_edit("team")
  hindrance = each(Hindrance.all)
  match hindrance {
    :nothing => {}
    :name_taken => Fs.write_file("spare/{path}", "")
    :link_in_path => file_details.make_symlink(".", "spare/d")
    :file_in_path => Fs.write_file("spare/d", "")
    :source_locked => file_details.set_metadata(team, folder_and_name(path).0, mode: 0o500)
    :target_locked => file_details.chmod("spare", 0o500)
    :itself_locked => file_details.set_metadata(team, path, mode: 0o500)
    :source_mounted => Fs.mount("team/d")
    :target_mounted => {
      io.make_folders("spare/d")
      Fs.mount("spare/d")
    }
  }

  foreseen = failure_of(() => check_move(Side.new("team"), Side.new("spare"), path))
  expect failure_of(() => moves.move(team, io.Folder.open_to_edit("spare"), path)) == foreseen
  if hindrance != :itself_locked { expect (foreseen is none) == (hindrance == :nothing) }
}
