// Works out whether a move would fail, for a dry run. A real one leaves that to the kernel.
import file_details
import io
import unix { FileInfo, Metadata, Process }
import ./disk
import ./families { folder_and_name }
import ./moves

// One end of a move, which is open only to read.
pub type Side { path: Path, pub readonly top: io.Folder }

pub fn Side.new(path: Path) -> Side { Side { path, top: io.Folder.open_to_read(path) } }

// Fails as `moves.move` would. `into` is none if it has yet to be made, on the disk of `from`.
pub fn check_move(from: Side, into: read Side?, path: Str) {
  parent = folder_and_name(path).0
  device = if into is some(side) { side.check_arrival(path) } else { from.device_of("") }
  if from.device_of(parent) != device { fail from.top.error(path, :cross_device) }
  from.check_writable(parent)

  // A folder that moves is changed too, since it names its parent.
  if disk.metadata(from.top, path).kind == :folder { from.check_writable(path) }
}

// Fails as making `dir` would, on the mount of `shared`. The kernel can't be asked about its
// parent, which is outside the limits, so this goes by the parent's mode.
pub fn check_making(dir: Path, shared: Path) {
  if FileInfo.check_access(shared, :write) is :failed(:read_only) { fail io.error(dir, :read_only) }
  if not mode_allows_writing(file_details.metadata_of(disk.open_parent(dir))) {
    fail io.error(dir, :denied)
  }
}

fn mode_allows_writing(folder: Metadata) -> Bool {
  user = Process.user()
  if user == 0 { return true }

  is_in_group = folder.group == Process.group()
    or (Process.groups() is :ok(groups) and groups.has(folder.group))
  write_bit = if folder.user == user { 0o200 } else if is_in_group { 0o020 } else { 0o002 }
  (folder.mode & write_bit) != 0
}

fn check_writable(folder: Path) {
  // Any other failure, as for a very long path, says nothing about the folder.
  if FileInfo.check_access(folder, :write) is :failed(reason) and reason is :denied | :read_only {
    fail io.error(folder, reason)
  }
}

// Returns the device that `path` would be on.
fn Side.check_arrival(self, path: Str) -> Int {
  missing = moves.missing_folders(@top, path)
  if file_details.metadata_in(@top, path) is not none { fail @top.error(path, :exists) }

  nearest = folder_and_name(missing.last() else path).0
  @check_writable(nearest)
  @device_of(nearest)
}

fn Side.check_writable(self, folder: Str) {
  if folder.is_empty() { return check_writable(@path) }
  check_writable(@path.inside(folder) else panic("a listing's names are valid"))
}

fn Side.device_of(self, folder: Str) -> Int { disk.metadata(@top, folder).device }
