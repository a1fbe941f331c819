// Checks that a folder is fit for setting copies aside in, or for putting them back from.
import file_details
import io
import system { OpenFile }
import unix { FileInfo }
import ./disk

pub table Refusal   | message: Str {
  overlaps          | "DIR can't be the shared folder, be inside it or contain it"
  other_file_system | "DIR is on another file system than the shared folder"
  not_empty         | "DIR isn't empty"
  no_parent         | "DIR's parent doesn't exist"
}

pub fn check_for_setting_aside(dir: Path, shared: Path) {
  check_apart(dir, shared)
  if is_there(dir) {
    check_same_mount(io.Folder.open_to_read(dir).handle, dir, shared)
    if not io.list_names(dir).is_empty() { fail Refusal.not_empty }
  } else {
    parent = disk.open_parent(dir) catch io.Error { reason: :missing, .. } {
      fail Refusal.no_parent
    }

    check_same_mount(parent, dir, shared)
  }
}

pub fn check_for_putting_back(dir: Path, shared: Path) {
  check_apart(dir, shared)
  check_same_mount(io.Folder.open_to_read(dir).handle, dir, shared)
}

// A link in the shared folder counts as inside it, since any colleague can choose where it leads.
// The limits in package.stet deny a path that leaves by one, and such a denial has no system error.
fn check_apart(dir: Path, shared: Path) {
  FileInfo.forget_causes()
  overlaps = (io.is_within(dir, shared) or io.is_within(shared, dir)) catch e {
    if e.reason is not :denied or FileInfo.take_cause(e.reason) is not none { fail e }
    true
  }

  if overlaps { fail Refusal.overlaps }
}

// A rename can't leave its mount, even for another of the same disk. This also refuses the shared
// folder where it's mounted a second time, which no path would reveal. `folder` is `dir` or its
// parent.
fn check_same_mount(folder: OpenFile, dir: Path, shared: Path) {
  if mount_of(io.Folder.open_to_read(shared).handle, shared) != mount_of(folder, dir) {
    fail Refusal.other_file_system
  }
}

// Linux before 5.8 only gives the device.
fn mount_of(folder: OpenFile, path: Path) -> (Int, Int?) {
  device = file_details.metadata_of(folder).device
  match FileInfo.id_of(folder) {
    :ok(identity) => (device, identity.mount)
    :unsupported => (device, none)
    :failed(reason) => fail io.error(path, reason)
  }
}

// A link that leads nowhere is there, so nothing is made through it.
fn is_there(path: Path) -> Bool { io.stat_no_follow(path) is not none }
