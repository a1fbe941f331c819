// Groups conflict copies with their originals, from their paths alone.
import sha256
import unicode
import ./tools { Kind, Naming }

// What the names along a path say about where it came from.
pub data Lineage {
  original: Text = "",     // the path with every conflict undone
  conflicts: Size = 0,     // how many were undone
  latest_copy: Text = "",  // the path as far as its last name that marks a conflict
  who: Text? = none,       // the colleague that the latest conflict in that name gives
  // each conflict's mark without its times, and how deep in the path it is
  timeless_marks: Text = "",
}

// Of members that hold the same work, the one with the least of these is kept. It has no clock
// time.
pub data Precedence { conflicts: Size, colleague: Text = "", timeless_marks: Text = "" }

pub Precedence is Ordered

pub data Relative { path: Text, lineage: Lineage }

// What a folder holds, less the times in its names. `size` counts its files and folders.
pub data Fingerprint { size: Int = 0, digest: List<u8> = [] }

// The original comes first among the members, unless it's missing.
pub data Family { original: Text, members: List<Relative> }

pub fn Lineage.is_copy(self) -> Bool { @conflicts > 0 }

pub fn Lineage.precedence(self) -> Precedence {
  colleague = unicode.name_key(@who else "")
  Precedence { conflicts: @conflicts, colleague, timeless_marks: @timeless_marks }
}

fn folder_lineage(naming: Naming, path: Str) -> Lineage {
  var lineage = Lineage {}, start = 0
  for name in path.split('/') {
    lineage = lineage.of_child(naming, path[..start + name.size], :folder)
    start += name.size + 1
  }

  lineage
}

// `self` is the lineage of the folder that `path` is in.
fn Lineage.of_child(self, naming: Naming, path: Str, kind: Kind) -> Lineage {
  var child = self, name: Text = folder_and_name(path).1
  while naming.match_latest(name, kind) is some(undone) and not undone.source.is_empty() {
    if child.conflicts == @conflicts { (child.latest_copy, child.who) = (path, undone.who) }
    child.conflicts += 1
    child.timeless_marks.add("{path.count("/")} {undone.timeless_mark}/")
    name = undone.source
  }

  child.original = if @original.is_empty() { name } else { "{@original}/{name}" }
  child
}

// The folder is "" for a name at the top.
pub fn folder_and_name(path: Str) -> (Str, Str) {
  slash = path.find_last('/') else return ("", path)
  (path[..slash], path[slash + 1..])
}

// Returns those of `paths` that are conflict copies, or are inside one.
pub fn copies_among(naming: Naming, paths: [Text], kind: Kind) -> List<Relative> {
  var copies = List<Relative>(), folders = Map<Text, Lineage>()
  for path in paths {
    (folder, _) = folder_and_name(path)
    above = folders.get_or_insert_by(folder, () => folder_lineage(naming, folder))
    lineage = above.of_child(naming, path, kind)
    if lineage.is_copy() { copies.push(Relative { path, lineage }) }
  }

  copies
}

// Returns a family for each original that has a copy among `files`, in order of their paths. A file
// in a duplicated folder is a copy of the file at the same place in the original folder.
pub fn group(
  naming: Naming,
  files: [Text],
  fingerprints: Map<Text, Fingerprint> = Map(),
) -> List<Family> {
  members_by_original = gather(copies_among(naming, files, :file), files)
  var found = members_by_original.map((original, members) => Family { original, members })
  for edit family in found {
    family.members.sort_with((a, b) => a.comes_before(b, fingerprints))
  }

  found.sort_by(family => family.original[..])
  found
}

// A folder's family keeps a member by keeping the files in it. This returns the families that have
// neither an original nor a file, each as just the copy to keep. Their paths end with a slash.
// `accounted` has paths whose folders need no such help.
pub fn of_empty_folders(
  copied_folders: [Relative],
  accounted: [Text],
  fingerprints: Map<Text, Fingerprint>,
) -> List<Family> {
  var occupied = Set<Text>()
  for path in accounted {
    var folder = folder_and_name(path).0
    while occupied.add(folder) { folder = folder_and_name(folder).0 }
  }

  var empty = copied_folders.filter(
    each => each.lineage.latest_copy == each.path and not occupied.has(each.lineage.original)
  )
  empty.sort_with((a, b) => a.comes_before(b, fingerprints))
  empty.group_by(each => "{each.lineage.original}/").map((original, members) => Family {
    original,
    members: [
      Relative { path: "{members[0].path}/", lineage: Lineage { ..members[0].lineage, original } },
    ],
  })
}

fn gather(copies: [Relative], files: [Text]) -> Map<Text, List<Relative>> {
  // **No copy is left out of its family,** and none is compared with another file's copies.
  claim are_gathered(copies, result)

  var members_by_original = copies.group_by(member => member.lineage.original)
  for path in files {
    invariant are_gathered(copies, members_by_original)

    if edit members_by_original.get(path) is some(members) {
      members.push(Relative { path, lineage: Lineage { original: path } })
    }
  }

  members_by_original
}

spec fn are_gathered(copies: [Relative], members_by_original: Map<Text, List<Relative>>) -> Bool {
  (every each in copies {
    members_by_original.get(each.lineage.original) is some(members) and members.has(each)
  })
    and every original, members in members_by_original {
      every member in members { member.lineage.original == original }
    }
}

fn Relative.comes_before(self, other: Relative, fingerprints: Map<Text, Fingerprint>) -> Bool {
  (own, others) = (@lineage.precedence(), other.lineage.precedence())
  if own != others { return own < others }

  // Where the paths part, they go to twins. The order of those settles it, so that the files of a
  // duplicated folder all win or all lose.
  fork = @path.common_prefix(other.path).size
  standing(@path, fork, fingerprints) < standing(other.path, fork, fingerprints)
}

// Ranks the twin whose name in `path` includes the byte at `fork`. The fuller folder comes first.
fn standing(
  path: Str,
  fork: Size,
  fingerprints: Map<Text, Fingerprint>,
) -> (Int, List<u8>, List<List<u8>>) {
  twin = path[..fork + path.bytes[fork..].find_or_end('/')]
  fingerprint = fingerprints.get(twin) else Fingerprint {}
  (-fingerprint.size, fingerprint.digest, lots(twin))
}

// Orders twins that nothing but their times tells apart. Sorting by name would always favor the
// oldest. A digest favors no date, and is the same on every colleague's machine, so two people
// never each give up the copy that the other relies on. Each number has its own digest, so that one
// which both names have can't sway the order.
fn lots(path: Str) -> List<List<u8>> {
  path.bytes.chunks_by(byte => byte.is_digit()).map(run => copy sha256.sha256(run)[..])
}
