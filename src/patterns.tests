fn undo(pattern: Str, name: Str) -> Match? { match_latest([parse(pattern)], name) }

const bracketed = `{name} ({who}'s copy {date}){ext}`

test "a copy's name gives its source and its colleague" {
  expect undo(bracketed, "plan (Ann's copy 2027-01-02).txt")
    == Match { source: "plan.txt", who: "Ann" }
  expect undo(bracketed, "計画 (陽子's copy 2027-01-02)") == Match { source: "計画", who: "陽子" }
  expect undo(`{name}.conflict{number}`, "a.txt.conflict12") == Match { source: "a.txt", who: none }
  expect undo(`Copy by {who} of {name}`, "Copy by Bo of a.c") == Match { source: "a.c", who: "Bo" }
}

test "a name that only resembles a copy's doesn't match" {
  name = each(
    "plan.txt",
    "a (Ann's copy soon).txt",
    "a ('s copy 2027-01-02)",
    "a (Ann's copy 2027-01-02)x",
  )
  expect undo(bracketed, name) is none
}

test "dots may be in the name, the colleague and the extension" {
  expect undo(bracketed, "v1.2 (J. Li's copy 2027-01-02)") == Match { source: "v1.2", who: "J. Li" }
  expect undo(bracketed, "a (Bo's copy 2027-01-02).tar.gz")?.source == "a.tar.gz"
  expect undo(bracketed, "a.tar (Bo's copy 2027-01-02).gz")?.source == "a.tar.gz"
  expect undo(bracketed, " (Bo's copy 2027-01-02).profile")?.source == ".profile"
  expect undo(`{name}~{who}{ext}`, "a~j.li.txt") == Match { source: "a.txt", who: "j.li" }
}

test "brackets may be in the name and the colleague" {
  expect undo(bracketed, "a (old) (Mac (2)'s copy 2027-01-02)")
    == Match { source: "a (old)", who: "Mac (2)" }
  expect undo(bracketed, "a (Bo :)'s copy 2027-01-02)") == Match { source: "a", who: "Bo :)" }
}

test "only the latest conflict is undone" {
  expect undo(bracketed, "a (Ann's copy 2027-01-02) (Bo's copy 2026-01-01).c")
    == Match { source: "a (Ann's copy 2027-01-02).c", who: "Bo" }
  expect match_latest([parse(`{name}~{who}`), parse(`{name}#{number}`)], "a~Ann#2")
    == Match { source: "a~Ann", who: none }
}

test "of patterns that remove as much, one that names a colleague wins" {
  expect match_latest([parse(`{name}~{any}`), parse(`{name}~{who}`)], "a~Ann")?.who == "Ann"
  expect match_latest([parse(`{name}~{who}`), parse(`{name}~{any}`)], "a~Ann")?.who == "Ann"
}

test "a hostile name is turned away quickly" {
  expect undo(`{name}-{any}-{any}-{any}-{any}-{any}-{any}!`, "!" + "-".repeat(254)) is none
}

test "any name survives a conflict and its undoing" (name: Text) {
  expect undo(`{name} ({who}'s copy)`, "{name} (Ann's copy)") == Match { source: name, who: "Ann" }
}

test "a faulty pattern is refused" {
  expect parse(each(`{name} {who`, `{name} who}`)) fails :unpaired_brace
  expect parse(`{name} {user}`) fails :unknown_placeholder
  expect parse(`{name}{ext}.old`) fails :misplaced_extension
  expect parse(each("", "*.conflict", `{name}-{name}`)) fails :needs_one_name
  expect parse(`{name}-{who}-{who}`) fails :repeated_who
  expect parse(`{name}{any}{ext}`) fails :no_fixed_text
  expect parse(`old/{name}`) fails :has_slash
}
