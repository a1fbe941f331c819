import random
import ./patterns
import ./tools { Tool }

const short_naming = Naming.new(own_patterns: [
  patterns.parse(`{name} ({who} {number}){ext}`) catch _ { panic("bad pattern") },
])

fn grouped(files: List<Text>) -> List<(Text, List<Text>)> {
  group(short_naming, files)
    .map(family => (family.original, family.members.map(member => member.path)))
}

test "copies, and copies of those, join their original" {
  expect grouped(["a (Ann 1) (Bo 2).c", "a (Cy 3).c", "a.c", "b.c", "d/a.c"])
    == [("a.c", ["a.c", "a (Cy 3).c", "a (Ann 1) (Bo 2).c"])]
}

test "a family needs neither its original nor the copies in between" {
  expect grouped(["a (Ann 1) (Bo 2).c"]) == [("a.c", ["a (Ann 1) (Bo 2).c"])]
}

test "each file of a duplicated folder joins its own family" {
  expect grouped(["d (Ann 1)/e/a", "d (Ann 1)/e/a (Bo 2)", "d (Ann 1)/new", "d/e/a", "d/old"])
    == [("d/e/a", ["d/e/a", "d (Ann 1)/e/a", "d (Ann 1)/e/a (Bo 2)"]), ("d/new", ["d (Ann 1)/new"])]
}

test "a name that's nothing but a conflict's mark isn't a copy" {
  expect grouped([" (Ann 1)", " (Ann 1)/a", "a"]).is_empty()
}

test "a copy belongs to whoever had the latest conflict in its innermost marked name" {
  expect folder_lineage(short_naming, "d (Ann 9)/e (Bo 8) (Cy 1)/a") == Lineage {
    original: "d/e/a",
    conflicts: 3,
    latest_copy: "d (Ann 9)/e (Bo 8) (Cy 1)",
    who: "Cy",
    timeless_marks: "0 Ann 00 1 ( )/1 Cy 00 1 ( )/1 Bo 00 1 ( )/",
  }
}

test "the times in two colleagues' names don't order their copies" (ann: u32, bo: u32) {
  naming = Naming.new(own_patterns: [patterns.parse(`{name} {number} {who}`)])
  families = group(naming, ["a {bo} Bo", "a {ann} Ann"])
  expect families[0].members[0].path == "a {ann} Ann"
}

fn is_in_order(tool: Tool, paths: List<Text>) -> Bool {
  group(Naming.new([tool]), paths.reversed())[0].members.map(member => member.path) == paths
}

test "a colleague's numbered copies have the same precedence on any dates" {
  (first, second) = each(("", " 1"), (" 1", " 2"), (" 9", " 10"), ("", " (1)"), (" (1)", " (2)"))
  copies = copies_among(
    Naming.new([:dropbox]),
    [
      "p (Ann's conflicted copy 2027-01-0{each(1..=4)}{first}).txt",
      "p (Ann's conflicted copy 2027-01-0{each(1..=4)}{second}).txt",
    ],
    :file,
  )
  expect copies[0].lineage.precedence() == copies[1].lineage.precedence()
}

test "where a mark is, or whose an earlier one was, orders copies on any dates" {
  (day, other_day) = (each(101..=104), each(101..=104))
  for paths in [
    ["d (Ann {day})/a", "d/a (Ann {other_day})"],
    ["a (Ann {day}) (Cy 100)", "a (Bo {other_day}) (Cy 100)"],
  ] {
    expect grouped(paths.reversed())[0].1 == paths
  }
}

test "a date that two copies share doesn't order them, even if only a time tells them apart" {
  orders = [1, 2, 3, 4, 5, 6, 7, 8, 9].map(day => is_in_order(:nextcloud, [
    "p (conflicted copy 2027-01-0{day} 093000)",
    "p (conflicted copy 2027-01-0{day} 101500)",
  ]))
  expect Set.of(orders).size == 1
}

test "colleagues are in order whatever the case of their names" {
  expect grouped(["a (Bo 1)", "a (ann 1)"]) == [("a", ["a (ann 1)", "a (Bo 1)"])]
}

test "of one colleague's copies, neither the older nor the newer is favored" {
  var older_first = 0
  for day in 100..300 {
    older = "a (Ann {day})"
    if grouped([older, "a (Ann {day + 1})"])[0].1[0] == older { older_first += 1 }
  }

  expect 80 <= older_first <= 120
}

test "the same duplicated folder comes first for every file, however they're listed" (seed: u32) {
  files: List<Text> =
    ["a", "b", "c", "d"].flat_map(name => [1, 2, 3].map(day => "x (Ann {day})/{name}"))
  var shuffled = copy files, rng = random.new(seed)
  rng.shuffle(edit shuffled)
  expect grouped(shuffled) == grouped(files)
  expect Set.of(
    group(short_naming, shuffled).map(family => family.members[0].lineage.latest_copy)
  ).size == 1
}
