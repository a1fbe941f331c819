import ./families

// The original, the number of conflicts and the colleague.
fn traced(tools: [Tool], name: Text) -> (Text, Int, Text?)? {
  copies = families.copies_among(Naming.new(tools), [name], :file)
  lineage = (try copies.first()).lineage
  (lineage.original, lineage.conflicts, lineage.who)
}

test "Dropbox" {
  expect traced([:dropbox], "a (Ann's Mac (2)'s conflicted copy 2027-01-02 (1)).c")
    == ("a.c", 1, "Ann's Mac (2)")
  expect traced([:dropbox], "a (Bo's conflicted copy 2027-01-02) (conflicted copy).c")
    == ("a.c", 2, none)
}

test "Nextcloud" {
  expect traced([:nextcloud], "a (conflicted copy Ann Li 2027-01-02 093000).c")
    == ("a.c", 1, "Ann Li")
  expect traced([:nextcloud], "a (conflicted copy 2027-01-02 093000).c") == ("a.c", 1, none)
}

test "Seafile" {
  expect traced([:seafile], "a (SFConflict ann@example.com 2027-01-02-09-30-00)")
    == ("a", 1, "ann@example.com")
}

test "Syncthing" {
  first = ".sync-conflict-20270102-093000-AAAAAAA"
  second = ".sync-conflict-20270103-093000-BBBBBBB"
  expect traced([:syncthing], "a{first}{second}.c") == ("a.c", 2, "BBBBBBB")
  expect traced([:syncthing], "a{first}.c{second}.bak") == ("a.c.bak", 2, "BBBBBBB")
  expect traced([:syncthing], "{first}.profile") == (".profile", 1, "AAAAAAA")
  expect traced([:syncthing], "a.sync-conflict-20170102-093000.c") == ("a.c", 1, none)

  // Without an extension, the tool takes the first mark for one, and puts the second before it.
  expect traced([:syncthing], "Makefile{second}{first}") == ("Makefile", 2, "BBBBBBB")
}

test "an ordinary name is no tool's copy" {
  expect traced(Tool.all, each("a (1).c", "conflicted copy.txt", "sync-conflict-notes.md")) is none
}

test "one tool's pattern doesn't hide the colleague that another's finds" {
  expect traced(Tool.all, "a (conflicted copy Ann 2027-01-02 093000).c") == ("a.c", 1, "Ann")
}

test "marks of two kinds give the colleague of the later one" {
  (signed, unsigned) = (".sync-conflict-20270102-093000-AAAAAAA", ".sync-conflict-20170102-093000")
  expect traced(Tool.all, "a (conflicted copy 2027-01-01){signed}.c") == ("a.c", 2, "AAAAAAA")
  expect traced(Tool.all, "d (Bo's conflicted copy 2027-01-01){signed}") == ("d", 2, "AAAAAAA")
  expect traced([:syncthing], "Makefile{signed}{unsigned}") == ("Makefile", 2, "AAAAAAA")
  expect traced(Tool.all, "d{signed} (Bo's conflicted copy){signed}") == ("d", 3, "AAAAAAA")
}

// The rest of these tests name copies as the tools do, without using the patterns.
table Style          | tool: Tool | is_signed: Bool {
  dropbox            | :dropbox   | true
  dropbox_unsigned   | :dropbox   | false
  nextcloud          | :nextcloud | true
  nextcloud_unsigned | :nextcloud | false
  seafile            | :seafile   | true
  seafile_unsigned   | :seafile   | false
  syncthing          | :syncthing | true
  syncthing_unsigned | :syncthing | false
  syncthing_blank    | :syncthing | false
}

table Author | account: Str     | device: Str {
  ann        | "Ann"            | "AAAAAAA"
  li         | "J. Li"          | "K7XQ2LM"
  mac        | "Bo's Mac (2)"   | "2345672"
  mail       | "cy@example.com" | "CY2CY3C"
  yoko       | "陽子 2"         | "7YOKO77"
}

table Counter | text: Str {
  uncounted   | ""
  bare        | " 1"
  bracketed   | " (12)"
}

table Base  | text: Str {
  plain     | "a.c"
  bare      | "Makefile"
  hidden    | ".profile"
  dotted    | "v1.2 notes.tar.gz"
  bracketed | "Ann's plan (old) (1).txt"
  dated     | "計画 2027-01-02 093000"
  unpaired  | "1) sad (.txt"
}

data Conflict { style: Style, author: Author, counter: Counter = :uncounted, seconds: u32 = 0 }
type Conflicts = List<Conflict> where it.size <= 3

fn Conflict.who(self) -> Text? {
  if not @style.is_signed { return none }
  if @style.tool == :syncthing { @author.device } else { @author.account }
}

fn Conflict.mark(self) -> Text {
  moment = "{Moment.from_seconds(@seconds)}"
  (date, clock) = (moment[..10], moment[11..19])
  (day_digits, clock_digits) = (date.replace("-", ""), clock.replace(":", ""))
  who = @who() else ""
  match @style {
    :dropbox => " ({who}'s conflicted copy {date}{@counter.text})"
    :dropbox_unsigned => " (conflicted copy {date}{@counter.text})"
    :nextcloud => " (conflicted copy {who} {date} {clock_digits})"
    :nextcloud_unsigned => " (conflicted copy {date} {clock_digits})"
    :seafile => " (SFConflict {who} {date}-{clock.replace(":", "-")})"
    :seafile_unsigned => " (SFConflict {date}-{clock.replace(":", "-")})"
    :syncthing | :syncthing_blank => ".sync-conflict-{day_digits}-{clock_digits}-{who}"
    :syncthing_unsigned => ".sync-conflict-{day_digits}-{clock_digits}"
  }
}

// A file's mark goes before its last dot, even if that's in an earlier mark.
fn file_name(base: Base, conflicts: [Conflict]) -> Text {
  var name: Text = base.text
  for conflict in conflicts {
    name.insert(name.find_last('.') else name.size, conflict.mark())
  }

  name
}

// A folder's mark goes at the end, except that Syncthing marks it as it does a file.
fn folder_name(base: Base, conflicts: [Conflict]) -> Text {
  var name: Text = base.text
  for conflict in conflicts {
    dot = if conflict.style.tool == :syncthing { name.find_last('.') } else { none }
    name.insert(dot else name.size, conflict.mark())
  }

  name
}

// "Latest" goes by position. That differs from the order of events only where Syncthing and another
// tool mark one name, and the second puts its mark first, giving the name of the opposite order.
fn latest_colleague(name: Str, conflicts: [Conflict]) -> Text? {
  last = try conflicts.last()
  at_end = conflicts.first_where(conflict => name.ends_with(conflict.mark())) else return last.who()
  are_alike = (at_end.style.tool == :syncthing) == (last.style.tool == :syncthing)
  if are_alike { last.who() } else { at_end.who() }
}

fn expect_traced(base: Base, conflicts: [Conflict]) {
  name = file_name(base, conflicts)
  expected = ("{base.text}", Int(conflicts.size), latest_colleague(name, conflicts))
  expect traced(conflicts.map(conflict => conflict.style.tool), name) == expected
  expect traced(Tool.all, name) == expected
}

test "a copy of a copy is traced, for every two kinds of mark" {
  (first, second) = (each(Style.all), each(Style.all))
  for base in Base.all {
    expect_traced(base, [
      Conflict { style: first, author: :mail },
      Conflict { style: second, author: :mac },
    ])
  }
}

// This asks for both kinds of mark from every tool, so neither can be left out of `Style`.
test "each chain of a tool's named and nameless marks is traced, on a file or a folder" {
  tool = each(Tool.all)
  var chain = List<Conflict>()
  for author in [Author.mail, :li, :mac, :yoko].first_items(each(1..=4)) {
    is_signed = each(true, false)
    style = try Style.all.first_where(style => style.tool == tool and style.is_signed == is_signed)
    chain.push(Conflict { style, author })
  }

  who = (try chain.last()).who()
  for base in Base.all {
    expect traced([tool], file_name(base, chain)) == ("{base.text}", Int(chain.size), who)
    expect traced([tool], "{folder_name(base, chain)}/a") == ("{base.text}/a", Int(chain.size), who)
  }
}

test "any line of copies is traced to its original and its latest colleague" (
  base: Base,
  conflicts: Conflicts,
) {
  if conflicts.is_empty() {
    expect traced(Tool.all, base.text) is none
  } else {
    expect_traced(base, conflicts)
  }
}

// The lineage of a file in a folder, each after its own conflicts.
fn lineage_after(
  folder: Base,
  outer: [Conflict],
  file: Base,
  inner: [Conflict],
) -> families.Lineage? {
  path = "{folder_name(folder, outer)}/{file_name(file, inner)}"
  families.copies_among(Naming.new(Tool.all), [path], :file).first()?.lineage
}

test "a copy in a duplicated folder is traced, and no time changes its precedence" (
  folder: Base,
  outer: Conflicts,
  file: Base,
  inner: Conflicts,
  seconds: u32,
  counter: Counter,
) {
  conflicts = outer + inner
  if conflicts.is_empty() { return }

  lineage = lineage_after(folder, outer, file, inner) else panic("it isn't seen as a copy")
  expect lineage.original == "{folder.text}/{file.text}"
  expect lineage.conflicts == conflicts.size
  expect lineage.who
    == if inner.is_empty() {
      latest_colleague(folder_name(folder, outer), outer)
    } else {
      latest_colleague(file_name(file, inner), inner)
    }

  retimed = conflicts.map(conflict => Conflict { ..conflict, seconds, counter })
  later = try lineage_after(folder, retimed[..outer.size], file, retimed[outer.size..])
  expect later.precedence() == lineage.precedence()
}

test "a copy that's given more extensions keeps its colleague" (
  base: Base,
  earlier: Conflicts,
  latest: Conflict,
) {
  conflicts = earlier.filter(each => each.style.tool == latest.style.tool) + [latest]
  (stem, extension) = base.text.cut_last('.')
  ending = ".{extension else "txt"}{each(".bak", ".tmp", ".1.gz")}"
  name = stem + conflicts.map(conflict => conflict.mark()).join("") + ending
  expected = (stem + ending, Int(conflicts.size), latest.who())
  expect traced([latest.style.tool], name) == expected
  expect traced(Tool.all, name) == expected
}

test "Syncthing's download of any file has just the marks of its folders" (
  folder: Base,
  outer: Conflicts,
  file: Base,
  inner: Conflicts,
) {
  above = "{folder_name(folder, outer)}/e"
  download = "{each(".syncthing.", "~syncthing~")}{file_name(file, inner)}.tmp"
  expect traced(Tool.all, download) is none
  expect traced(Tool.all, "{above}/{download}") == traced(Tool.all, "{above}/plain")
    .map(((_, conflicts, who)) => ("{folder.text}/e/{download}", conflicts, who))
}

test "a name that only resembles a download keeps its mark" {
  start = each(".syncthing.", "~syncthing~")
  mark = Conflict { style: :syncthing, author: :ann }.mark()
  expect traced([:syncthing], "{start}a{mark}.c") == ("{start}a.c", 1, "AAAAAAA")
  expect traced([:syncthing], "x{start}a{mark}.tmp") == ("x{start}a.tmp", 1, "AAAAAAA")
  expect traced([:syncthing], "{start}d/a{mark}.tmp") == ("{start}d/a.tmp", 1, "AAAAAAA")
  expect traced([:syncthing], "{start}d{mark}.tmp/a") == ("{start}d.tmp/a", 1, "AAAAAAA")
  expect traced([:dropbox], "{start}a (conflicted copy).tmp") == ("{start}a.tmp", 1, none)
}

test "a pattern beside Syncthing's may have a dot in its colleague, but can't mark a download" {
  naming = Naming.new([:syncthing], [patterns.parse(`{name}.by-{who}{ext}`)])
  expect naming.match_latest("a.by-j.smith.tmp", :file)?.who == "j.smith"
  expect naming.match_latest(".syncthing.a.by-j.smith.tmp", :file) is none
}

test "a colleague's unpaired bracket doesn't hide their mark in an extension" {
  expect traced([:dropbox], "a (Ann's conflicted copy).c (Bo :)'s conflicted copy).bak")
    == ("a.c.bak", 2, "Bo :)")
}

test "the end of a mark that a later one splits isn't taken for a mark" {
  expect traced([:dropbox], "a (j (Bo's conflicted copy).smith (2)'s conflicted copy)")
    == ("a", 2, "Bo")
}

test "a mark after an earlier copy's extension is the latest, whoever it names" (
  earlier: Conflict,
  later: Style,
) {
  who = if later.tool == :syncthing { "AAAAAAA" } else { each("Bo :)", "Bo :(", "j.smith") }
  mark = Conflict { style: later, author: :ann }.mark().replace("Ann", who)
  ending = each("", ".bak", ".bak.gz")
  latest: Text? = if later.is_signed { "{who}" } else { none }
  expect traced([earlier.style.tool, later.tool], "a{earlier.mark()}.c{mark}{ending}")
    == ("a.c{ending}", 2, latest)
}
