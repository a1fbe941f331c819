// These check whole surveys of generated folders against the rules, with a model that knows how
// each file was made and so never parses a name.
import file_details
import system { FakeDisk, FileTime }
import tasks
import ./colleagues { Aliases, Audience }
import ./folders
import ./patterns
import ./report { View }
import ./samples { holding }

with Fs, Disk, FileInfo, FileControl = FakeDisk.new()

table Mark    | text: Str         | who: Str? {
  unmarked    | ""                | none
  ann_early   | " (Ann 1)"        | "Ann"
  ann_late    | " (Ann 9)"        | "Ann"
  bo          | " (Bo 5)"         | "Bo"
  ann_then_bo | " (Ann 1) (Bo 5)" | "Bo"
}

table Line | text: Str {
  one      | "one\n"
  two      | "two\n"
  three    | "three\n"
}

type Body = List<Line> where it.size <= 4
data Planted { folder: Mark, is_second_family: Bool, mark: Mark, body: Body, is_binary: Bool }

fn Planted.path(self) -> Text {
  "d{@folder.text}/{if @is_second_family { "b" } else { "a" }}{@mark.text}.c"
}

fn Planted.who(self) -> Str? { @mark.who else @folder.who }

// This tries every way of striking out lines.
fn Planted.has_work_of(self, other: Planted) -> Bool {
  if @is_second_family != other.is_second_family or @is_binary != other.is_binary { return false }
  if @is_binary { return @body == other.body }

  var remainders: List<List<Line>> = [[]]
  for line in @body {
    remainders.append(remainders.map(remainder => remainder + [line]))
  }

  remainders.has(other.body)
}

// Returns the files by path. Of two with the same path, the later one stays.
fn plant(files: [Planted]) -> Map<Text, Planted> {
  io.make_folders("team")
  var by_path = Map<Text, Planted>()
  for file in files {
    header = if file.is_binary { "\0\n" } else { "" }
    Fs.write_file("team/{file.path()}", header + file.body.map(line => line.text).join(""))
    by_path[file.path()] = file
  }

  by_path
}

fn survey_team(ignored_names: [IgnoredName] = []) -> Survey {
  run(
    "team",
    Naming.new(own_patterns: [patterns.parse(`{name} ({who} {number}){ext}`)]),
    [],
    ignored_names,
  )
}

// Each file that's on a list, with the name on that list.
fn listed(found: Survey) -> List<(Text, Text?)> {
  lists = colleagues.worklists(found, Audience { aliases: Aliases.new(), reader: none })
  lists.flat_map(
    list => list.items
      .filter(item => item.concern is not :holds_others)
      .map(item => (item.path, list.name))
  )
}

test "the originals and the listed copies hold all the work, with none to spare" (
  files: List<Planted>,
) {
  planted = plant(files)
  entries = listed(survey_team())
  kept = planted.values()
    .filter(file => file.who() is none or entries.any(entry => entry.0 == file.path()))
  for _, file in planted { expect kept.any(keeper => keeper.has_work_of(file)) }

  for (path, name) in entries {
    file = try planted.get(path)
    expect name is some(colleague) and file.who() == colleague[..]
    expect entries.count(entry => entry.0 == path) == 1
    expect kept.count(keeper => keeper.has_work_of(file)) == 1  // Only the file itself.
  }
}

test "a duplicated folder is covered just when nothing in it is listed" (files: List<Planted>) {
  _ = plant(files)
  found = survey_team()
  entries = listed(found)
  summaries = folders.summarize(found)
  for file in files.filter(each => each.folder != :unmarked) {
    folder = "d{file.folder.text}"
    expect (try summaries.by_path.get(folder)).is_covered()
      == not entries.any(entry => entry.0.starts_with("{folder}/"))
  }
}

fn Survey.without_stamps(take self) -> Survey {
  for edit family in @families {
    for edit member in family.members { member.stamp = none }
  }

  self
}

test "the files' times make no difference" (timed: List<(Planted, u32)>) {
  _ = plant(timed.map(each => each.0))
  before = survey_team()
  team = io.Folder.open_to_edit("team")
  for (file, seconds) in timed {
    file_details.set_metadata(team, file.path(), modified: FileTime.from_seconds(seconds))
  }

  expect survey_team().without_stamps() == before.without_stamps()
}

test "a survey that ignores files is the survey of the folder without them" (files: List<Planted>) {
  junk = plant(files).filter((_, file) => file.is_second_family).keys()
  found = survey_team(["b.c"])
  expect found.ignored.sorted() == junk.sorted()

  for path in junk { io.Folder.open_to_edit("team").remove(path) }
  expect Survey { ..found, ignored: [] } == survey_team()
}

test "an ignored file doesn't decide between twin folders" {
  for folder in ["d (Ann 1)", "d (Ann 9)"] { Fs.write_file("team/{folder}/a", "work\n") }
  before = listed(survey_team())
  Fs.write_file("team/d (Ann {each(1, 9)})/junk", "")
  expect listed(survey_team(["junk"])) == before
}

// It's d/e if there's an `inner`, and otherwise d.
data PlantedFolder { outer: Mark, inner: Mark?, has_file: Bool }

test "a duplicated folder's family keeps a member, and no empty one to spare" (
  planted: List<PlantedFolder>,
) {
  io.make_folders("team")
  var original_of = Map<Text, Text>()
  for folder in planted {
    var path = "d{folder.outer.text}"
    original_of[path] = "d"
    if folder.inner is some(mark) {
      path.add("/e{mark.text}")
      original_of[path] = "d/e"
    }

    io.Folder.open_to_edit("team").make_folders(path)
    if folder.has_file { Fs.write_file("team/{path}/a", "") }
  }

  found = survey_team()
  summaries = folders.summarize(found)
  kept = original_of.filter(
    (path, _) => not (summaries.by_path.get(path) is some(summary) and summary.is_covered())
  )
  for path, original in original_of {
    if path.ends_with(")") { expect kept.values().has(original) }
  }

  // A folder is only listed for its own sake if nothing else shows that it existed.
  entries = listed(found).map(entry => entry.0)
  for entry in entries {
    original = try original_of.get(entry.strip_suffix("/") else continue)
    expect not original_of.has(original)
    expect entries.count(other => original_of.get(other.trim_suffix("/")) == original) == 1
    expect not planted.any(each => each.has_file and (original == "d" or each.inner is not none))
  }
}

// All the marks are Ann's, so only their times tell them apart.
type Time = Int where 0 <= it <= 2
data Timed { outer: Time, inner: Time?, own: Time?, is_second_family: Bool, line: Line? }

// The entries of both reports without their times, each of which is written as one of `numbers`. A
// file that has no line is left out, but its folders aren't.
fn timeless_entries(top: Str, files: [Timed], numbers: [Int; 3]) -> List<Text> {
  io.make_folders("./{top}")
  for file in files {
    marks = [file.outer, file.inner, file.own].map(time => if time is some(at) {
      " (Ann {numbers[at]})"
    } else {
      ""
    })

    folder = "d{marks[0]}/e{marks[1]}"
    io.Folder.open_to_edit("./{top}").make_folders(folder)
    name = if file.is_second_family { "b" } else { "a" }
    if file.line is some(line) { Fs.write_file("{top}/{folder}/{name}{marks[2]}", line.text) }
  }

  found = run("./{top}", Naming.new(own_patterns: [patterns.parse(`{name} ({who} {number})`)]), [])
  everyone = Audience { aliases: Aliases.new(), reader: none }
  var text = View.all.map(view => report.text(found, view, everyone)).join("")
  for number in numbers { text = text.replace("(Ann {number})", "(Ann)") }
  text.replace("\n    ", ": ").lines().map(entry => "{entry}").sorted()
}

test "other times in the names change nothing in a report but those names" (
  files: List<Timed>,
  days: u16,
) {
  expected = timeless_entries("team", files, [1000, 1001, 1002])
  expect timeless_entries("later", files, [1000 + days, 1001 + days, 1002 + days]) == expected
  expect timeless_entries("hours", files, [17, 9, 0]) == expected
}

// Fails the test if examining the one family in the folder takes more than `max_bytes`.
fn findings_within(max_bytes: Int) -> List<Finding> {
  naming = Naming.new(own_patterns: [patterns.parse(`{name}~{who}`)])
  grouped = families.group(naming, io.list_names("team"))
  (family, _) = tasks.isolated(
    limits: tasks.Limits { memory: max_bytes },
    () => examine(io.Folder.open_to_read("team"), grouped[0]),
  )
  family.members.map(member => member.finding)
}

test "thirty identical copies beside one that differs don't each take memory" {
  log = "2027-01-02 09:30:00,north gate,12345.678,in order\n".repeat(10_000)
  Fs.write_file("team/log", log)
  for number in 0..30 { Fs.write_file("team/log~Ann{number}", log) }
  Fs.write_file("team/log~Bo", "{log}one more\n")
  expect findings_within(8 * log.size)
    == [Finding.original] + List.filled(30, Finding.identical(0)) + [:needs_attention(:extends(1))]
}

// In one kind of text the bytes take most of the memory, and in the other the list of lines does.
table Bulk    | line_size: Int | line_count: Int {
  long_lines  | 1000           | 200
  short_lines | 2              | 12_000
}

type Version = Int where 0 <= it <= 2
type Versions = List<Version> where 1 <= it.size <= 4

// Each version has one more line than the last. There are 24 members, which repeat `versions`.
test "a family's memory goes by its versions, and saving it changes no finding" (
  bulk: Bulk,
  versions: Versions,
) {
  line = "x".repeat(bulk.line_size - 1) + "\n"
  texts = List.filled_by(24, at => line.repeat(bulk.line_count + versions[at % versions.size]))
  for at, text in texts {
    Fs.write_file(if at == 0 { "team/log" } else { "team/log~Ann{at.zero_pad(2)}" }, text)
  }

  precedence = List.filled_by(texts.size, at => families.Precedence { conflicts: at })
  held = texts.map(text => holding(text))

  // A line takes 16 bytes in a list, and a list may have as much room again to spare.
  version_bytes = 2 * bulk.line_count * (bulk.line_size + 16)
  expect findings_within((Set.of(versions).size + 1) * version_bytes)
    == findings.examine(held, precedence, has_original: true)
}
