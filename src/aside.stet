// Checks that a folder is fit for setting copies aside in, or for putting them back from.
import file_details
import io
import system { Setting }
import unix { FileInfo }
import ./foresight

pub table Refusal   | message: Str {
  overlaps          | "DIR can't be the shared folder, be inside it or contain it"
  other_file_system | "DIR is on another file system than the shared folder"
  not_empty         | "DIR isn't empty"
}

pub fn check_for_setting_aside(dir: Setting, shared: Path) {
  check_apart(dir, shared)
  if is_there("{dir}") {
    check_same_mount("{dir}", shared)
    if not io.list_names("{dir}").is_empty() { fail Refusal.not_empty }
  } else {
    above = existing_parts(dir).last() else panic("the root or the working folder comes first")
    check_same_mount(above, shared)
    foresight.check_writable(above)
  }
}

pub fn check_for_putting_back(dir: Setting, shared: Path) {
  check_apart(dir, shared)
  check_same_mount("{dir}", shared)
}

fn check_apart(dir: Setting, shared: Path) {
  if io.is_within("{dir}", shared) or io.is_within(shared, "{dir}") { fail Refusal.overlaps }

  // A link in the shared folder counts as inside it, since any colleague can choose where it leads.
  parts = existing_parts(dir)
  for at in 1..parts.size {
    if io.stat_no_follow(parts[at])?.kind == :link and io.is_within(parts[at - 1], shared) {
      fail Refusal.overlaps
    }
  }
}

// A rename can't leave its mount, even for another of the same disk. This also refuses the shared
// folder where it's mounted a second time, which no path would reveal.
fn check_same_mount(folder: Path, shared: Path) {
  if mount_of(shared) != mount_of(folder) { fail Refusal.other_file_system }
}

// Linux before 5.8 only gives the device.
fn mount_of(path: Path) -> (Int, Int?) {
  folder = io.Folder.open_to_read(path)
  device = file_details.metadata_of(folder).device
  match FileInfo.id_of(folder.handle) {
    :ok(identity) => (device, identity.mount)
    :unsupported => (device, none)
    :failed(reason) => fail io.error(path, reason)
  }
}

// A link that leads nowhere is there, so nothing is made through it.
fn is_there(path: Path) -> Bool { io.stat_no_follow(path) is not none }

// Where the path starts, and then the path as far as each name before the first missing one.
fn existing_parts(dir: Setting) -> List<Path> {
  var part: Path = if dir.starts_with("/") { "/" } else { "." }
  var parts: List<Path> = [part]
  for name in dir.split_settings("/") {
    if name.is_empty() { continue }

    part = "{part}/{name}"
    if not is_there(part) { break }
    parts.push(part)
  }

  parts
}
