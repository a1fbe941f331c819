// A generated team folder, and a plain model of the reports on it. The model knows how each file
// was made, so it never parses a name, and it calls none of the program's code.

pub table Mark | who: Str? | counter: Str | days_later: Int {
  ann          | "Ann"     | ""           | 0
  ann_later    | "Ann"     | ""           | 1
  ann_counted  | "Ann"     | " 1"         | 0
  ann_shouted  | "ANN"     | ""           | 0
  bo           | "Bo"      | ""           | 1
  device       | "X7"      | ""           | 0
  nobody       | none      | ""           | 0
}

// `lines` has a letter for each line, and is none for a binary.
pub table Body  | bytes: Str | lines: Str? {
  first         | "a\n"      | "a"
  first_crlf    | "a\r\n"    | "a"
  second        | "b"        | "b"
  both          | "a\nb\n"   | "ab"
  swapped       | "b\na\n"   | "ba"
  empty         | ""         | ""
  binary        | "\0a\n"    | none
  longer_binary | "\0a\nb\n" | none
}

pub type Marks = unmarked | once(Mark) | after_bo(Mark)
pub type Letter = a | b | c
pub data File { letter: Letter, marks: Marks?, body: Body }
pub type Files = List<File> where 1 <= it.size <= 4

// The files are in a copy of d, or of d/e if there's an `inner`.
pub data Folder { outer: Marks, inner: Marks?, files: Files }
pub type Folders = List<Folder> where it.size <= 5

// The names along a path, each with its marks in order.
pub data Place { names: List<(Text, List<Mark>)> }
pub data Planted { place: Place, body: Body }

// Days are counted round January, so a later mark has the earlier date if `day` is 30.
pub type Day = Int where 0 <= it <= 30
pub data Team { files: List<Planted>, day: Day, locked: Text? = none, ignored: Letter? = none }

pub table Reader | option: Str | name: Str? {
  everyone       | ""          | none
  ann            | "--for ann" | "ann"
  bo             | "--for Bo"  | "Bo"
  device         | "--for x7"  | "x7"
}

// With an alias, the device X7 is Ann's.
pub data Request { reader: Reader, has_alias: Bool }

fn Mark.text(self, day: Day?) -> Text {
  owner = if @who is some(who) { "{who}'s " } else { "" }
  time = if day is some(first) {
    "2027-01-{((first + @days_later) % 31 + 1).zero_pad(2)}{@counter}"
  } else {
    ""
  }

  " ({owner}conflicted copy {time})"
}

fn Marks.list(self) -> List<Mark> {
  match self {
    :unmarked => []
    :once(mark) => [mark]
    :after_bo(mark) => [:bo, mark]
  }
}

// With no day, the times are left out. A counter is part of its time.
pub fn Place.path(self, day: Day?) -> Text {
  @names.map(((name, marks)) => name + marks.map(mark => mark.text(day)).join("")).join("/")
}

fn Place.original(self) -> Text { @names.map(name => name.0).join("/") }
fn Place.marks(self) -> List<Mark> { @names.flat_map(name => name.1) }
fn Place.is_copy(self) -> Bool { not @marks().is_empty() }
fn Place.is_marked(self) -> Bool { not @names[@names.size - 1].1.is_empty() }
pub fn Place.cut_to(self, depth: Size) -> Place { Place { names: @names.first_items(depth) } }

// The outermost comes first.
fn Place.folders(self) -> List<Place> { List.filled_by(@names.size - 1, at => @cut_to(at + 1)) }

// With at most two lines, to appear in order is to appear together.
fn Body.has_work_of(self, other: Body) -> Bool {
  self == other or (@lines is some(whole) and other.lines is some(part) and whole.contains(part))
}

pub fn Request.options(self) -> Text {
  "{@reader.option} {if @has_alias { "--alias X7=Ann" } else { "" }}"
}

fn Request.colleague(self, name: Str) -> Text {
  if @has_alias and name.lower_ascii() == "x7" { "ann" } else { name.lower_ascii() }
}

fn Request.owner(self, place: Place) -> Text? { @colleague(try (try place.marks().last()).who) }

fn Request.shows(self, place: Place) -> Bool {
  if @reader.name is some(name) and @owner(place) is some(owner) {
    return owner == @colleague(name)
  }

  place.is_copy()
}

// Of two files with the same path, the first stays.
pub fn Team.new(folders: [Folder], day: Day) -> Team {
  var files = List<Planted>()
  for folder in folders {
    for file in folder.files {
      var place = Place { names: [("d", folder.outer.list())] }
      if folder.inner is some(marks) { place.names.push(("e", marks.list())) }
      place.names.push((file.letter.name, (file.marks else :unmarked).list()))
      if not files.any(each => each.place == place) {
        files.push(Planted { place, body: file.body })
      }
    }
  }

  Team { files: files.sorted_by(file => file.place.path(day)), day }
}

fn Team.path(self, place: Place) -> Text { place.path(@day) }
fn Team.is_locked(self, place: Place) -> Bool { @locked == @path(place) }

fn Team.is_seen(self, place: Place) -> Bool {
  not place.folders().any(folder => @is_locked(folder))
}

pub fn Team.options(self) -> Text {
  if @ignored is some(letter) { "--tool dropbox --ignore {letter.name}" } else { "--tool dropbox" }
}

fn Team.is_ignored(self, file: Planted) -> Bool {
  @ignored is some(letter) and file.place.original().ends_with("/{letter.name}")
}

fn Team.seen_files(self) -> List<Planted> {
  @files.filter(file => @is_seen(file.place) and not @is_ignored(file))
}

fn Team.seen_folders(self) -> List<Place> {
  var folders = @files.flat_map(file => file.place.folders()).sorted_by(folder => @path(folder))
  folders.dedup()
  folders.filter(folder => @is_seen(folder))
}

fn Team.files_in(self, folder: Place) -> List<Planted> {
  @seen_files().filter(file => file.place.folders().has(folder))
}

fn Team.family_of(self, place: Place) -> List<Planted> {
  @seen_files().filter(file => file.place.original() == place.original())
}

// A file that's alone in its family isn't opened.
fn Team.gap(self) -> Place? {
  opened = @seen_files().map(file => file.place).filter(place => @family_of(place).size > 1)
  (opened + @seen_folders()).first_where(place => @is_locked(place))
}

fn Team.has_gap_in(self, folder: Place) -> Bool {
  @gap() is some(gap) and (gap == folder or gap.folders().has(folder))
}

// What a report by family says about each path. A folder's summary is under its path with no slash,
// and its verdict, if it's kept for its own sake, under its path with one.
pub fn remarks_in(report: Str) -> Map<Text, Text> {
  var remarks = Map<Text, Text>()
  lines = report.lines()
  for at, line in lines {
    remark = line.strip_prefix("    ") else continue
    listed = lines[at - 1].trim()
    path = if remark.ends_with(" kept") {
      listed.strip_suffix("/") else panic("{listed} has no slash")
    } else {
      listed
    }

    expect not remarks.has(path)
    remarks[path] = remark
  }

  remarks
}

// The rules leave a choice between copies that hold the same work, so the model takes the verdicts
// from the full report by family, checks them, and works out every other report from them.
pub data Model { team: Team, remarks: Map<Text, Text> }

// Ignoring can leave a missing folder's copies empty. One is kept, and counts as a file with no
// name.
pub fn Model.new(take team: Team, take remarks: Map<Text, Text>) -> Model {
  empty = team.seen_folders()
    .filter(folder => folder.is_marked() and not team.accounts_for(folder.original()))
  for _, copies in empty.group_by(folder => folder.original()) {
    kept = copies.filter(folder => remarks.has("{team.path(folder)}/"))
    expect kept.size == 1
    team.files.push(Planted { place: Place { names: kept[0].names + [("", [])] }, body: :empty })
  }

  Model { team, remarks }
}

// The folder is there, or a copy of it has a file or a part that can't be listed.
fn Team.accounts_for(self, original: Str) -> Bool {
  signs = @seen_files().map(file => file.place)
    + @seen_folders().filter(folder => not folder.is_copy() or @is_locked(folder))
  signs.any(place => "{place.original()}/".starts_with("{original}/"))
}

fn Model.remark(self, place: Place) -> Str {
  @remarks.get(@team.path(place)) else panic("{@team.path(place)} isn't in the report")
}

fn Model.concern(self, place: Place) -> Str? {
  if place.is_copy() { @remark(place).strip_prefix("needs attention: ") } else { none }
}

pub fn Model.is_kept(self, place: Place) -> Bool {
  not place.is_copy() or @concern(place) is not none
}

pub fn Model.check_verdicts(self) {
  for file in @team.seen_files().filter(each => each.place.is_copy()) {
    keepers = @team.family_of(file.place).filter(
      other => other != file
        and @is_kept(other.place)
        and not @team.is_locked(file.place)
        and not @team.is_locked(other.place)
        and other.body.has_work_of(file.body)
    )
    allowed = keepers.map(keeper => {
      relation = if keeper.body == file.body { "identical to" } else { "covered by" }
      "{relation} {@team.path(keeper.place)}"
    })

    if keepers.is_empty() {
      expect @remark(file.place) == "needs attention: {@team.concern(file)}"
    } else {
      expect allowed.has(@remark(file.place))
    }
  }
}

fn Team.concern(self, file: Planted) -> Text {
  if @gap() == file.place { return denied }

  path = file.place.original()
  family = @family_of(file.place)
  original = family.first_where(each => not each.place.is_copy())
    else return "no original was found at {path}"
  if @is_locked(original.place) { return "its original, {path}, couldn't be read" }

  (some(lines), some(known)) = (file.body.lines, original.body.lines)
    else return "differs from {path}, and they aren't both text"
  if lines.contains(known) {
    return "has all of {path}, and {(lines.size - known.size).with_noun("more line", "more lines")}"
  }

  first = lines.bytes.find_where(line => not known.bytes.has(line))
    else return "reorders or repeats lines of {path}"
  new_lines =
    lines.bytes.count(line => not known.bytes.has(line)).with_noun("new line", "new lines")
  "diverges from {path}: {new_lines}, starting at line {first + 1}"
}

const denied = "couldn't be read: access is denied"

pub fn Model.exit_code(self, request: Request) -> Int {
  if @team.gap() is not none { return 3 }
  kept = @team.seen_files().map(file => file.place).filter(place => @is_kept(place))
  if kept.any(place => request.shows(place) or place.folders().any(each => request.shows(each))) {
    1
  } else {
    0
  }
}

pub fn Model.stderr(self) -> Text {
  gap = @team.gap() else return ""
  "conflicts: couldn't read {@team.path(gap)}: access is denied\n"
}

pub fn Model.remarks_by_family(self, request: Request) -> Map<Text, Text> {
  var remarks = Map<Text, Text>()
  for file in @team.seen_files().filter(each => each.place.is_copy()) {
    if @team.family_of(file.place).any(member => request.shows(member.place)) {
      remarks[@team.path(file.place)] = @remark(file.place)
    }
  }

  for folder in @team.seen_folders() {
    if folder.is_marked() and request.shows(folder) {
      remarks[@team.path(folder)] = @folder_remark(folder)
    }
  }

  remarks
}

fn Model.folder_remark(self, folder: Place) -> Text {
  remarks = @team.files_in(folder).map(file => "{@remark(file.place)}")
  identical = remarks.count(remark => remark.starts_with("identical"))
  covered = remarks.count(remark => remark.starts_with("covered"))
  kept = remarks.size - identical - covered
  state = if @team.has_gap_in(folder) {
    "couldn't all be read"
  } else if kept > 0 {
    "needs attention"
  } else {
    "holds nothing new"
  }

  "{state}: {identical} identical, {covered} covered, {kept} kept"
}

// The whole report by colleague, in lower case since a list may have any of its colleague's
// spellings.
pub fn Model.lists(self, request: Request) -> Text {
  places = (@team.seen_files().map(file => file.place) + @team.seen_folders()).filter(
    place => place.is_copy()
  )
  names = Set.of(places.filter_map(place => request.owner(place))).keys().sorted()
  owners = places.filter(place => request.shows(place)).map(place => request.owner(place))

  var sections = names.filter(name => owners.has(name)).map(name => @list_of(name, request))
  if request.reader.name is some(reader) and sections.is_empty() and not names.is_empty() {
    sections.push("No conflict copy names {reader}. They name {names.join(", ")}.\n")
  }

  if owners.has(none) { sections.push(@list_of(none, request)) }
  if sections.is_empty() { sections.push("No conflict copies were found.\n") }
  sections.join("\n").lower_ascii()
}

fn Model.list_of(self, owner: Text?, request: Request) -> Text {
  copies = @team.seen_files()
    .map(file => file.place)
    .filter(place => place.is_copy() and request.owner(place) == owner)
  locked = @team.seen_folders()
    .filter(place => @team.is_locked(place) and place.is_copy() and request.owner(place) == owner)
  hosts = @team.seen_folders()
    .filter(place => request.owner(place) == owner and @holds_others(place, request))
  entries = copies.filter(place => @is_kept(place)).map(place => @entry(place))
    + locked.map(folder => "  {@team.path(folder)}/\n    {denied}\n")
    + hosts.map(folder => "  {@team.path(folder)}/\n    {holds_others}\n")

  count = (copies.size + locked.size + hosts.size).with_noun("copy", "copies")
  "{owner else "(no colleague named)"}: {count}, {entries.size.with_noun("needs", "need")} attention\n"
    + Set.of(entries).keys().sorted().join("")
}

const holds_others = "holds a copy that needs attention on another list"

fn Model.holds_others(self, folder: Place, request: Request) -> Bool {
  listed = @team.files_in(folder).map(file => file.place).filter(place => @is_kept(place))
    + @team.seen_folders().filter(place => @team.is_locked(place) and place.folders().has(folder))
  folder.is_marked() and listed.any(place => request.owner(place) != request.owner(folder))
}

fn Model.entry(self, place: Place) -> Text {
  for folder in place.folders().filter(each => each.is_copy() and not @team.has_gap_in(each)) {
    inside = @team.files_in(folder).map(file => file.place)
    are_new =
      inside.all(each => each.marks() == folder.marks() and @remark(each).contains("no original"))
    if are_new and inside.size > 1 {
      remark = "no originals of its {inside.size} files were found in {folder.original()}/"
      return "  {@team.path(folder)}/\n    {remark}\n{@warning(inside)}"
    }
  }

  "  {@team.path(place)}\n    {@concern(place) else ""}\n{@warning([place])}"
}

fn Model.warning(self, keepers: [Place]) -> Text {
  count =
    keepers.sum(keeper => @remarks.count((_, remark) => remark.ends_with(" {@team.path(keeper)}")))
  if count == 0 { return "" }
  "    also holds the work of {count.with_noun("other copy", "other copies")}\n"
}

fn Model.goes_whole(self, folder: Place, request: Request) -> Bool {
  folder.is_marked()
    and request.shows(folder)
    and @folder_remark(folder).starts_with("holds nothing new")
    and not @team.files.any(file => @team.is_ignored(file) and file.place.folders().has(folder))
}

fn Model.is_in_whole(self, place: Place, request: Request) -> Bool {
  place.folders().any(folder => @goes_whole(folder, request))
}

pub fn Model.set_aside_files(self, request: Request) -> List<Place> {
  @team.seen_files()
    .map(file => file.place)
    .filter(place => @is_in_whole(place, request) or (request.shows(place) and not @is_kept(place)))
}

// What --set-aside prints, in lower case as the lists are.
pub fn Model.set_aside_report(self, request: Request) -> Text {
  files = @set_aside_files(request)
  alone = files.filter(place => not @is_in_whole(place, request))
  wholes = @team.seen_folders()
    .filter(folder => @goes_whole(folder, request) and not @is_in_whole(folder, request))
  entries = alone.map(place => "  {@team.path(place)}\n    {@remark(place)}\n")
    + wholes.map(folder => "  {@team.path(folder)}/\n    {@folder_remark(folder)}\n")

  lists = @lists(request)
  notice = if lists.starts_with("no conflict copy names") { "{lists.cut('\n').0}\n\n" } else { "" }
  total = "Set aside {files.size.with_noun("file", "files")}.\n"
  reminder = if lists.contains("\n  ") { "Some copies still need attention.\n" } else { "" }
  (notice + entries.sorted().join("") + total + reminder).lower_ascii()
}

// Each file's work is in one of its own family that's among `remaining`.
pub fn Team.check_no_work_is_lost(self, remaining: [Text]) {
  survivors = @files.filter(file => remaining.has(@path(file.place)))
  for file in @files {
    expect survivors.any(
      other => other.place.original() == file.place.original() and other.body.has_work_of(file.body)
    )
  }
}
