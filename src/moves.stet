// Moves things between the shared folder and the one where they're set aside. A move is one rename
// that replaces nothing, so wherever the program is killed, each file is in one or the other.
import file_details
import io
import ./disk
import ./families { folder_and_name }

// Why something can't move. `path` is where the trouble is, which may be another file.
pub data Obstacle { path: Text, reason: Text }

// Something that should have moved. A folder's path ends with a slash.
pub data Stuck { path: Text, obstacle: Obstacle }

pub fn Obstacle.new(path: Str, failure: io.Error) -> Obstacle {
  Obstacle { path, reason: "{failure.reason}" }
}

// Moves the file, link or folder at `path` to the same path in `into`. A failure leaves no new
// folder behind.
pub fn move(from: io.Folder, into: io.Folder, path: Str) {
  missing = missing_folders(into, path)
  {
    for folder in reverse missing {
      // A private folder's copies stay private.
      into.make_folders(folder, mode: (disk.metadata(from, folder).mode & 0o777) | 0o700)
    }

    // The folder is on the disk by now, so a power cut can undo this, but can't lose the file.
    from.rename_new(path, path, durable: false, into: into)
  } catch e {
    for folder in missing {
      _ = into.remove_folder_if_empty(folder) catch _ { false }  // The first failure says more.
    }

    fail e
  }
}

// Removes `folder` if it's empty, and then each one above it that this empties, but never `top`.
pub fn remove_emptied(top: io.Folder, folder: Str) {
  var next = folder
  while not next.is_empty() and top.remove_folder_if_empty(next, durable: false) {
    next = folder_and_name(next).0
  }
}

// The folders on `path` that have to be made, from the innermost outward.
pub fn missing_folders(top: io.Folder, path: Str) -> List<Str> {
  var missing = List<Str>(), folder = folder_and_name(path).0
  while not folder.is_empty() {
    match file_details.metadata_in(top, folder)?.kind {
      none => missing.push(folder)
      some(:folder) => break
      some(:link) => fail top.error(folder, :link)
      some(_) => fail top.error(folder, :not_folder)
    }

    folder = folder_and_name(folder).0
  }

  missing
}
