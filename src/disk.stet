// Walks the shared folder and reads its files. Other people fill it, and the synchronizing tool may
// be at work in it, so no link is followed, and a file counts as read only if it held still.
import file_details
import file_trees
import io
import sha256
import system { FileTime, OpenFile }
import unix { FileInfo, Metadata }
import ./contents { Content, has_control_bytes }

// Something that the survey couldn't see.
pub data Gap { path: Text, reason: Text }

// Paths are relative to the top. `files` has everything that isn't a folder.
pub data Listing { files: List<Text> = [], folders: List<Text> = [], gaps: List<Gap> = [] }

// What a file or a link was like just before it was read.
pub type Stamp { is_file: Bool, id: FileId, size: Int, modified: FileTime, changed: FileTime }

type FileId { device: Int, inode: Int }

// A rename sets a file's `changed`, under all its hard links. This has the times that ours set.
pub type OwnRenames { changed: Map<FileId, FileTime> }

// `skipped` names folders at the top that are left out.
pub fn list(top: io.Folder, skipped: [Text]) -> Listing {
  // A walk silently misses what moves from ahead of it to behind it, but the next walk finds that.
  var listing = walk_once(top, skipped)
  again = walk_once(top, skipped)
  if again != listing { listing.include(again) }
  listing
}

fn Listing.include(edit self, other: Listing) {
  @files = Set.of(@files + other.files).keys()
  @folders = Set.of(@folders + other.folders).keys()
  failed = Set.of(@gaps.map(gap => gap.path))
  @gaps.append(other.gaps.filter(gap => not failed.has(gap.path)))
}

fn walk_once(top: io.Folder, skipped: [Text]) -> Listing {
  var walk = Walk {}
  file_trees.walk_in(top, entry => walk.visit(entry, skipped))
  walk.finish()
}

// `unfinished` has the folders that were entered, and have neither been left nor failed.
type Walk { listing: Listing = Listing {}, unfinished: Set<Text> = Set() }

fn Walk.visit(edit self, entry: file_trees.WalkEntry, skipped: [Text]) -> file_trees.WalkAction {
  path = system.decode_file_name(entry.relative_path)
  match entry.event {
    :found(:folder) if skipped.has(path) => return :skip
    :found(:folder) => {
      _ = @unfinished.add(path)
      @listing.folders.push(path)
    }
    :found(_) => @listing.files.push(path)
    :failed(reason) => {
      // A folder that can't even be examined fails without having been found.
      if not @unfinished.swap_remove(path) { @listing.folders.push(path) }
      @listing.gaps.push(Gap { path, reason: "{reason}" })
    }
    :leaving(..) => _ = @unfinished.swap_remove(path)
  }

  :enter
}

// A deep walk closes the folders far above it. If one of those changes or moves meanwhile, it
// abandons the folders in between without a word.
fn Walk.finish(take self) -> Listing {
  for path in @unfinished.keys().sorted() {
    @listing.gaps.push(Gap { path, reason: "a folder on its path changed during the survey" })
  }

  take @listing
}

// Returns what each of a family's members holds, and the stamps of those that were read.
pub fn read_family(top: io.Folder, paths: [Text]) -> (List<Content>, List<Stamp?>) {
  if paths.size == 1 { return ([:unopened], [none]) }

  // Most copies are identical, and digests show that without holding any file in memory.
  var readings = paths.map(path => read_digest(top, path) catch e { unreadable(path, e) })
  if readings.any(reading => reading.content != readings[0].content) {
    var loaded = Map<[u8; 32], Frozen<Text>>()
    for edit reading in readings {
      reading.load_if_text(top, edit loaded) catch e { reading = unreadable(reading.path, e) }
    }
  }

  // This comes after all the reads, so there was a moment when the members all held these contents.
  for edit reading in readings {
    stamp = reading.stamp else continue
    stamp.confirm(top, reading.path) catch e { reading = unreadable(reading.path, e) }
  }

  stamps = readings.map(reading => reading.stamp)
  var found = List<Content>()
  for reading in take readings { found.push(reading.content) }
  (found, stamps)
}

// A file's digest or a link's target, which only orders twin folders. Nothing's safety rests on it,
// and reading the file's family reports any failure that matters.
pub fn tie_breaker(top: io.Folder, path: Str) -> List<u8> {
  reading = read_digest(top, path) catch _ { return [] }
  match reading.content {
    :digest(digest) => copy digest[..]
    :link(target) => target
    :text(_) | :unopened | :unreadable(_) => []
  }
}

// `stamp` is none once a read has failed.
type Reading { path: Text, content: Content, stamp: Stamp? }

fn unreadable(path: Str, failure: io.Error) -> Reading {
  Reading { path, content: :unreadable("{failure.reason}"), stamp: none }
}

fn read_digest(top: io.Folder, path: Str) -> Reading {
  before = metadata(top, path)
  content: Content = match before.kind {
    :file => :digest(digest_of(top.open(path)))
    :link => :link(file_details.link_target_in(top, path))
    :folder => fail top.error(path, :changed)  // It wasn't a folder when it was listed.
    :pipe | :socket | :char_device | :block_device | :unknown => :unopened
  }

  Reading { path, content, stamp: Stamp.new(before) }
}

fn digest_of(file: io.File) -> [u8; 32] {
  var hash = sha256.Sha256.new()
  file.read_with(chunk => hash.add(chunk))
  hash.digest()
}

// `loaded` has the family's texts so far, by the digests that their files had when first read.
fn Reading.load_if_text(edit self, top: io.Folder, edit loaded: Map<[u8; 32], Frozen<Text>>) {
  :digest(digest) = @content else return

  // Either file may have changed since its digest was taken, so the bytes have to match too.
  file = top.open(@path)
  if loaded.get(digest) is some(text) and holds_exactly(file, text.bytes) {
    @content = :text(text)
    return
  }

  var bytes = List<u8>(), at: Size = 0
  while file.next_at(edit at) is some(chunk) {
    if has_control_bytes(chunk) { return }
    bytes.extend(chunk)
  }

  text = Frozen.of(bytes.into_text() else return)
  loaded[digest] = text
  @content = :text(text)
}

fn holds_exactly(file: io.File, bytes: [u8]) -> Bool {
  var rest = bytes, at: Size = 0
  while file.next_at(edit at) is some(chunk) { rest = rest.strip_prefix(chunk) else return false }

  rest.is_empty()
}

fn Stamp.new(of: Metadata) -> Stamp {
  Stamp {
    is_file: of.kind == :file,
    id: FileId { device: of.device, inode: of.inode },
    size: of.size,
    modified: of.modified,
    changed: of.changed,
  }
}

pub fn OwnRenames.new() -> OwnRenames { OwnRenames { changed: Map() } }

// The program has just moved something to `path`.
pub fn OwnRenames.add(edit self, top: io.Folder, path: Str) {
  now = Stamp.new(metadata(top, path))
  @changed[now.id] = now.changed
}

pub fn Stamp.after(self, renames: OwnRenames) -> Stamp {
  Stamp { ..self, changed: renames.changed.get(@id) else @changed }
}

// Fails if the file has changed since it was first read, or if a program is writing to it. Half of
// a download would otherwise look like a covered copy.
pub fn Stamp.confirm(self, top: io.Folder, path: Str) {
  if @is_file and top.is_open_for_writing(path) == true { fail top.error(path, :busy) }

  // A synchronizing tool sets `modified` as it likes, but only the kernel sets `changed`.
  if Stamp.new(metadata(top, path)) != self { fail top.error(path, :changed) }
}

pub fn metadata(top: io.Folder, path: Str) -> Metadata {
  file_details.metadata_in(top, path) else fail top.error(path, :missing)
}

// The limits needn't list the parent, since this only gives its metadata, and not what else it
// holds.
pub fn open_parent(path: Path) -> OpenFile {
  match FileInfo.open_parent(path, :read) {
    :ok(parent) => parent
    :failed(reason) => fail io.error(path, reason)
  }
}
