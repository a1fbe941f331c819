// Moves spare copies out of the shared folder, while other programs may be at work in it.
import io
import ./disk { OwnRenames }
import ./families { folder_and_name }
import ./foresight { Side }
import ./moves { Obstacle, Stuck }
import ./spares { Spare, SpareCopy, WholeFolder }
import ./survey { Member }

pub data Progress { moved: List<read Spare> = [], stuck: List<Stuck> = [] }

// Fails only if nothing could be tried.
pub fn carry_out(shared: Path, dir: Path, chosen: [Spare]) -> Progress {
  top = io.Folder.open_to_edit(shared)
  if not io.exists(dir) { io.make_private_folders(dir) }

  aside = io.Folder.open_to_edit(dir)
  var renames = OwnRenames.new()
  try_each(chosen, spare => set_aside(spare, top, aside, edit renames))
}

// What `carry_out` would do now.
pub fn preview(shared: Path, dir: Path, chosen: [Spare]) -> Progress {
  from = Side.new(shared)
  into: Side? = if io.exists(dir) { Side.new(dir) } else { none }
  if into is none { foresight.check_making(dir, shared) }

  try_each(chosen, spare => {
    confirm(spare, from.top, from.top, OwnRenames.new())
    foresight.check_move(from, into, spare.path()) catch e { fail Obstacle.new(spare.path(), e) }
  })
}

fn try_each(chosen: [Spare], attempt: fn(Spare) fails Obstacle) -> Progress {
  var progress = Progress {}
  for spare in chosen {
    attempt(spare) catch obstacle {
      progress.stuck.push(Stuck { path: spare.listed_path(), obstacle })
      continue
    }

    progress.moved.push(spare)
  }

  progress
}

fn set_aside(spare: Spare, top: io.Folder, aside: io.Folder, edit renames: OwnRenames) {
  // **Nothing moves unchecked,** and it only counts as set aside if it passes again afterward.
  claim before moves.move(_, _, moved) { moved == spare.path() and confirm(spare) returned _ }
  claim if succeeds { moves.move returned _ }
  claim if succeeds {
    after moves.move returned _ { confirm(spare) returned _ }
  }

  path = spare.path()
  confirm(spare, top, top, renames)
  moves.move(top, aside, path) catch e { fail Obstacle.new(path, e) }

  // A large folder takes seconds to check, and a colleague may have saved work in it meanwhile.
  {
    renames.add(aside, path) catch e { fail Obstacle.new(path, e) }
    confirm(spare, aside, top, renames)
  } catch obstacle {
    bring_back(path, top, aside)
    fail obstacle
  }
}

fn bring_back(path: Str, top: io.Folder, aside: io.Folder) {
  moves.move(aside, top, path) catch e {
    reason = "it moved, but may hold new work, and couldn't be brought back: {e.reason}"
    fail Obstacle { path, reason }
  }

  // The caller reports why it's back, which matters more than an empty folder.
  moves.remove_emptied(aside, folder_and_name(path).0) catch _ {}
}

// Fails unless what's to go, which is in `holder`, and its keepers are all as they were read.
fn confirm(spare: Spare, holder: io.Folder, top: io.Folder, renames: OwnRenames) {
  match spare {
    :file(each) => confirm_copy(each, holder, top, renames)
    :folder(whole) => {
      for each in whole.copies { confirm_copy(each, holder, top, renames) }
      confirm_no_arrival(whole, holder)
    }
  }
}

fn confirm_copy(spare: SpareCopy, holder: io.Folder, top: io.Folder, renames: OwnRenames) {
  confirm_member(spare.keeper, top, renames)
  confirm_member(spare.member, holder, renames)
}

fn confirm_member(member: Member, holder: io.Folder, renames: OwnRenames) {
  stamp = member.stamp else panic("a spare copy and its keeper were both read")
  stamp.after(renames).confirm(holder, member.path) catch e { fail Obstacle.new(member.path, e) }
}

fn confirm_no_arrival(whole: WholeFolder, holder: io.Folder) {
  folder = whole.summary.path
  listing = disk.list(holder.subfolder(folder), []) catch e { fail Obstacle.new(folder, e) }
  if listing.gaps.first() is some(gap) {
    fail Obstacle { path: "{folder}/{gap.path}", reason: gap.reason }
  }

  check_known(folder, listing.files, Set.of(whole.copies.map(each => each.member.path)))
  check_known(folder, listing.folders, Set.of(whole.folders))
}

// `found` is relative to `folder`.
fn check_known(folder: Str, found: [Text], known: Set<Text>) {
  for below in found {
    path = "{folder}/{below}"
    if not known.has(path) {
      fail Obstacle { path, reason: "it arrived after the survey" }
    }
  }
}
