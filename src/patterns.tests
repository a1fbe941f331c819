data Undone { source: Text, who: Text? }

fn Match.undone(self) -> Undone { Undone { source: @source, who: @who } }
fn undo(pattern: Str, name: Str) -> Undone? { match_latest([parse(pattern)], name)?.undone() }

const bracketed = `{name} ({who}'s copy {date}){ext}`

test "a copy's name gives its source and its colleague" {
  expect undo(bracketed, "plan (Ann's copy 2027-01-02).txt")
    == Undone { source: "plan.txt", who: "Ann" }
  expect undo(bracketed, "計画 (陽子's copy 2027-01-02)") == Undone { source: "計画", who: "陽子" }
  expect undo(`{name}.conflict{number}`, "a.txt.conflict12")
    == Undone { source: "a.txt", who: none }
  expect undo(`Copy by {who} of {name}`, "Copy by Bo of a.c") == Undone { source: "a.c", who: "Bo" }
}

test "a name that only resembles a copy's doesn't match" {
  name = each(
    "plan.txt",
    "a (Ann's copy soon).txt",
    "a ('s copy 2027-01-02)",
    "a (Ann's copy 2027-01-02)x",
  )
  expect undo(bracketed, name) is none
}

test "dots may be in the name, the colleague and the extension" {
  expect undo(bracketed, "v1.2 (J. Li's copy 2027-01-02)")
    == Undone { source: "v1.2", who: "J. Li" }
  expect undo(bracketed, "a (Bo's copy 2027-01-02).tar.gz")?.source == "a.tar.gz"
  expect undo(bracketed, "a.tar (Bo's copy 2027-01-02).gz")?.source == "a.tar.gz"
  expect undo(bracketed, " (Bo's copy 2027-01-02).profile")?.source == ".profile"
  expect undo(`{name}~{who}{ext}`, "a~j.li.txt") == Undone { source: "a.txt", who: "j.li" }
}

test "brackets may be in the name and the colleague" {
  expect undo(bracketed, "a (old) (Mac (2)'s copy 2027-01-02)")
    == Undone { source: "a (old)", who: "Mac (2)" }
  expect undo(bracketed, "a (Bo :)'s copy 2027-01-02)") == Undone { source: "a", who: "Bo :)" }
}

test "only the latest conflict is undone" {
  expect undo(bracketed, "a (Ann's copy 2027-01-02) (Bo's copy 2026-01-01).c")
    == Undone { source: "a (Ann's copy 2027-01-02).c", who: "Bo" }
  expect match_latest([parse(`{name}~{who}`), parse(`{name}#{number}`)], "a~Ann#2")?.undone()
    == Undone { source: "a~Ann", who: none }
}

test "a later mark isn't taken for part of the extension, however long it is" {
  naming = [`{name} ({who}){ext}`, `{name}.by-{who}{ext}`, `{name}~{who}`].map(text => parse(text))
  name = each("a (Al).by-Bartholomew.c", "a (Al).c~Bartholomew", "a (Al).c (Bartholomew)")
  expect match_latest(naming, name)?.undone() == Undone { source: "a (Al).c", who: "Bartholomew" }
  expect match_latest(naming, "a~j (Al).li")?.undone() == Undone { source: "a~j.li", who: "Al" }
}

test "of patterns that remove as much, one that names a colleague wins" {
  expect match_latest([parse(`{name}~{any}`), parse(`{name}~{who}`)], "a~Ann")?.who == "Ann"
  expect match_latest([parse(`{name}~{who}`), parse(`{name}~{any}`)], "a~Ann")?.who == "Ann"
}

test "the order of the patterns doesn't change a mark" {
  (loose, exact) = (parse(`{name} (copy{any})`), parse(`{name} (copy {date})`))
  name = "a (copy 2027-01-02)"
  expect match_latest([loose, exact], name) == match_latest([exact, loose], name)
}

test "a timeless mark is the same at any time, however that's written" {
  naming = [parse(`{name} ({who}, {any})`)]
  (early, late) = each(
    ("2026-12-31", "2027-01-01"),
    ("Sep 9", "October 10"),
    ("9.59 AM", "10.00 PM"),
    ("999999999", "1000000000"),
  )
  expect (try match_latest(naming, "a (Ann, {early})"))
    == (try match_latest(naming, "a (Ann, {late})"))
}

// Each # stands for a number. Some of these look like counters, and some like clock times.
table Layout | text: Str {
  absent     | ""
  bare       | " #"
  bracketed  | " (#)"
  dated      | " 2027-01-02 #"
  spaced     | " 2026-12-31 # #"
  worded     | " Jan #, 9.30 AM (#)"
}

test "nothing that a date, a number or any other stamp holds changes a match" (
  layout: Layout,
  number: u32,
) {
  pattern = each(
    `{name} ({who} {number}){ext}`,
    `{name} ({who} {date} {number}){ext}`,
    `{name} ({number} {date}){ext}`,
    `{name} ({who}'s copy{any}){ext}`,
    `{name} (copy {date}{any}){ext}`,
  )
  unstamped = pattern.replace(`{name}`, "a").replace(`{who}`, "Ann").replace(`{ext}`, ".c")
  fixed = unstamped.replace(`{date}`, "2027-01-02").replace(`{number}`, "0").replace(`{any}`, "")
  drawn = unstamped
    .replace(`{date}`, "{Moment.from_seconds(number)}"[..10])
    .replace(`{number}`, "{number}")
    .replace(`{any}`, layout.text.replace("#", "{number}"))
  naming = [parse(pattern)]
  expect (try match_latest(naming, drawn)) == (try match_latest(naming, fixed))
}

test "a time isn't taken for part of the colleague's name" {
  expect undo(`{name} ({who} {any}){ext}`, "a (Ann 2027-01-02 09.30).txt")
    == Undone { source: "a.txt", who: "Ann" }
}

test "a mark before the name takes none of the name" {
  expect undo(`Copy by {who} of {name}`, "Copy by Bo of list of things")
    == Undone { source: "list of things", who: "Bo" }
}

table Shape | pattern: Str {
  spaced    | `{name} ({who} {any})`
  dashed    | `{name} [{who}-{any}]`
  comma     | `{name} ({who}, {any})`
  numbered  | `{name} [{who} {number}]`
  dated     | `{name} ({date} {who})`
  worded    | `Copy by {who} of {name}`
  led       | `[{who} {any}] {name}`
  date_led  | `{date} {who} - {name}`
}

table Colleague | who: Str {
  ann           | "Ann"
  two_words     | "Ann Li"
  hyphenated    | "Jean-Luc"
  device        | "K7XQ2LM"
}

table Stamp | text: Str {
  day       | "2027-01-02"
  minute    | "2027-01-02 09-30"
  worded    | "2 Jan 2027, 9.30 AM"
  seconds   | "1798882200"
}

table Original | text: Str {
  plain        | "a.c"
  worded       | "list of things - 2026"
  bracketed    | "[old 1] plan (B 2).txt"
}

fn Shape.name_for(self, source: Str, colleague: Colleague, stamp: Stamp) -> Text {
  @pattern
    .replace(`{who}`, colleague.who)
    .replace(`{any}`, stamp.text)
    .replace(`{date}`, "2027-01-02")
    .replace(`{number}`, "20270102")
    .replace(`{name}`, source)
}

test "a user's own pattern gives back the source and the colleague, after any earlier conflicts" (
  shape: Shape,
  original: Original,
  conflicts: List<(Colleague, Stamp)>,
) {
  var source: Text = original.text
  for (colleague, stamp) in conflicts.first_items(3) {
    name = shape.name_for(source, colleague, stamp)
    expect undo(shape.pattern, name) == Undone { source, who: "{colleague.who}" }
    source = name
  }
}

test "a hostile name is turned away quickly" {
  expect undo(`{name}-{any}-{any}-{any}-{any}-{any}-{any}!`, "!" + "-".repeat(254)) is none
}

test "any name survives a conflict and its undoing" (name: Text) {
  expect undo(`{name} ({who}'s copy)`, "{name} (Ann's copy)") == Undone { source: name, who: "Ann" }
}

test "a faulty pattern is refused" {
  expect parse(each(`{name} {who`, `{name} who}`)) fails :unpaired_brace
  expect parse(`{name} {user}`) fails :unknown_placeholder
  expect parse(`{name}{ext}.old`) fails :misplaced_extension
  expect parse(each("", "*.conflict", `{name}-{name}`)) fails :needs_one_name
  expect parse(`{name}-{who}-{who}`) fails :repeated_who
  expect parse(`{name}{any}{ext}`) fails :no_fixed_text
  expect parse(`old/{name}`) fails :has_slash
}
