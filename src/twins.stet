// Twin folders are side by side, and their marks differ only in their times. What they hold can
// still tell them apart without a clock.
import cores
import io
import sha256
import ./disk { Listing }
import ./families { Fingerprint, Relative, folder_and_name }
import ./tools { Naming }

// Returns a fingerprint for each twin folder, and each folder inside one. `copied` has the folders
// that are copies, each before those inside it.
pub fn fingerprints(
  top: io.Folder,
  naming: Naming,
  listing: Listing,
  copied: [Relative],
) -> Map<Text, Fingerprint> {
  var parts = Map.of(twins_and_inner(copied), path => (path, List<Fingerprint>()))
  paths = listing.files.filter(path => parts.has(parent(path)))
  files = families.copies_among(naming, paths, :file)
  for at, digest in cores.map(files, file => disk.tie_breaker(top, file.path)) {
    add_part(edit parts, files[at], Fingerprint { digest })
  }

  var found = Map<Text, Fingerprint>()
  for folder in reverse copied {
    fingerprint = sum_up(parts.get(folder.path) else continue)
    add_part(edit parts, folder, fingerprint)
    found[folder.path] = fingerprint
  }

  found
}

fn twins_and_inner(copied: [Relative]) -> List<Text> {
  var counts = Map<(Text, Text, Text), Int>(), paths = Set<Text>()
  for folder in copied { counts.increment(timeless_path(folder)) }
  for folder in copied {
    if counts.get(timeless_path(folder)) != 1 or paths.has(parent(folder.path)) {
      _ = paths.add(folder.path)
    }
  }

  paths.keys()
}

fn timeless_path(folder: Relative) -> (Text, Text, Text) {
  (parent(folder.path), folder.lineage.original, folder.lineage.timeless_marks)
}

fn parent(path: Str) -> Str { folder_and_name(path).0 }

// `held` is what the entry holds. Its part in its folder takes in its name too, less the times.
fn add_part(edit parts: Map<Text, List<Fingerprint>>, entry: Relative, held: Fingerprint) {
  edit siblings = parts.get(parent(entry.path)) else return
  named = concat([entry.lineage.original, "\0", entry.lineage.timeless_marks, "\0", held.digest])
  siblings.push(Fingerprint { size: held.size + 1, digest: copy sha256.sha256(named)[..] })
}

fn sum_up(parts: [Fingerprint]) -> Fingerprint {
  digests = parts.sorted_by(part => part.digest[..]).flat_map(part => part.digest)
  Fingerprint { size: parts.sum(part => part.size), digest: copy sha256.sha256(digests)[..] }
}
