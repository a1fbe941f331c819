// Moves the copies that were set aside back to the shared folder. Their names say which they are,
// so there's no record of them to lose.
import file_details
import io
import ./disk { Gap }
import ./families { copies_among, folder_and_name }
import ./folders { folders_on }
import ./foresight { Side }
import ./moves { Obstacle, Stuck }
import ./tools { Kind, Naming }

// What goes back in one step. `files` has the file itself, or all that are in the folder.
data Step { path: Text, kind: Kind, files: List<Text> = [] }

// `merged` has the copied folders that the shared folder has too, each before those inside it.
pub type Plan { steps: List<Step>, merged: List<Text>, pub readonly gaps: List<Gap> }

// `unremoved` has the emptied folders that are still there.
pub data Progress { files: List<Text> = [], stuck: List<Stuck> = [], unremoved: List<Stuck> = [] }

pub fn plan(shared: Path, dir: Path, naming: Naming, skipped: [Text]) -> Plan {
  top = io.Folder.open_to_read(shared)
  listing = disk.list(io.Folder.open_to_read(dir), skipped)

  // A folder goes whole if it can, which keeps its permissions and its empty folders. One that
  // wasn't all seen doesn't, or files would move without being named.
  var wholes = Map<Text, Step>(), merged = List<Text>()
  partly_seen = Set.of(listing.gaps.flat_map(gap => folders_on("{gap.path}/")))
  for folder in copies_among(naming, listing.folders, :folder) {
    if folders_on(folder.path).any(above => wholes.has(above)) { continue }

    if has_folder(top, folder.path) {
      merged.push(folder.path)
    } else if not partly_seen.has(folder.path) {
      wholes[folder.path] = Step { path: folder.path, kind: :folder }
    }
  }

  var steps = List<Step>()
  for file in copies_among(naming, listing.files, :file) {
    if folders_on(file.path).first_where(above => wholes.has(above)) is some(whole) {
      wholes[whole].files.push(file.path)
    } else {
      steps.push(Step { path: file.path, kind: :file, files: [file.path] })
    }
  }

  Plan { steps: wholes.values() + steps, merged, gaps: listing.gaps }
}

// Fails only if nothing could be tried.
pub fn carry_out(shared: Path, dir: Path, planned: Plan) -> Progress {
  (top, aside) = (io.Folder.open_to_edit(shared), io.Folder.open_to_edit(dir))
  var progress = Progress {}
  for step in planned.steps {
    moves.move(aside, top, step.path) catch e {
      progress.stuck.push(step.stuck(e))
      continue
    }

    progress.files.extend(step.files)
    progress.tidy(aside, folder_and_name(step.path).0)
  }

  for folder in reverse planned.merged { progress.tidy(aside, folder) }
  progress
}

// What `carry_out` would move now.
pub fn preview(shared: Path, dir: Path, planned: Plan) -> Progress {
  (from, into) = (Side.new(dir), Side.new(shared))
  var progress = Progress {}
  for step in planned.steps {
    foresight.check_move(from, into, step.path) catch e {
      progress.stuck.push(step.stuck(e))
      continue
    }

    progress.files.extend(step.files)
  }

  progress
}

fn Progress.tidy(edit self, aside: io.Folder, folder: Str) {
  moves.remove_emptied(aside, folder) catch e {
    @unremoved.push_unique(Stuck { path: "{folder}/", obstacle: Obstacle.new(folder, e) })
  }
}

fn Step.stuck(self, failure: io.Error) -> Stuck {
  path = if @kind == :folder { "{@path}/" } else { @path }
  Stuck { path, obstacle: Obstacle.new(@path, failure) }
}

// What keeps this from looking also stops the move, which reports it.
fn has_folder(top: io.Folder, path: Str) -> Bool {
  (file_details.metadata_in(top, path)?.kind == :folder) catch _ { false }
}
