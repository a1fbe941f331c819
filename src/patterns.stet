// Patterns for the names that a synchronizing tool gives its conflict copies, such as
// `{name} ({who}'s conflicted copy {date}){ext}`.

pub type Pattern { pieces: List<Piece>, has_extension: Bool }

type Piece =
  | literal(Text)
  | placeholder(Placeholder)
  | dotless_who  // Only a built-in pattern has this.

type Placeholder = name | who | date | number | any

pub table Problem     | message: Str {
  unpaired_brace      | "a brace has no partner"
  unknown_placeholder | `the placeholders are {name}, {ext}, {who}, {date}, {number} and {any}`
  misplaced_extension | `{ext} can only come last`
  needs_one_name      | `it needs {name} exactly once`
  repeated_who        | `it can only have {who} once`
  no_fixed_text       | "it needs some fixed text, to tell a copy from other files"
  has_slash           | "it describes one name, so it can't have a slash"
}

// What the name of a conflict copy says. Its `source` may be a conflict copy too.
pub data Match {
  source: Text,
  who: Text?,
  timeless_mark: Text,  // what tells this conflict from another, apart from when it happened
  is_dotted: Bool,      // whether the mark begins with a dot, and goes before the extension
}

pub fn parse(text: Str) -> Pattern {
  if text.has('/') { fail Problem.has_slash }

  var pieces = List<Piece>(), rest = text.trim_suffix(`{ext}`)
  loop {
    (literal, opened) = rest.cut('{')
    if literal.has('}') { fail Problem.unpaired_brace }
    if not literal.is_empty() { pieces.push(:literal(literal)) }

    (word, after) = (opened else break).cut('}')
    rest = after else fail Problem.unpaired_brace
    if word == "ext" { fail Problem.misplaced_extension }
    pieces.push(:placeholder(Placeholder.from_name(word) else fail Problem.unknown_placeholder))
  }

  if pieces.count(piece => piece is :placeholder(:name)) != 1 { fail Problem.needs_one_name }
  if pieces.count(piece => piece is :placeholder(:who)) > 1 { fail Problem.repeated_who }
  if not pieces.any(piece => piece is :literal(_)) { fail Problem.no_fixed_text }
  Pattern { pieces, has_extension: text.ends_with(`{ext}`) }
}

// The same pattern, but its `{who}` can't have a dot, and so takes no part of an extension.
pub fn Pattern.with_dotless_who(take self) -> Pattern {
  for edit piece in @pieces {
    if piece is :placeholder(:who) { piece = :dotless_who }
  }

  self
}

// Undoes the latest conflict in a file's or folder's name. The source is always shorter.
pub fn match_latest(patterns: [Pattern], name: Str) -> Match? {
  // Nearly every name in a folder is turned away here, before any search.
  if not patterns.any(pattern => pattern.has_fixed_text_in(name)) { return none }

  // Keeping brackets paired finds "Ann's Mac (2)", and not "2)", in "a (Ann's Mac (2)'s copy)".
  find_latest(patterns, name, pairs_brackets: true)
    else find_latest(patterns, name, pairs_brackets: false)
}

// Every pattern tries a short extension before any tries a longer one, which might have a later
// mark in it.
fn find_latest(patterns: [Pattern], name: Str, pairs_brackets: Bool) -> Match? {
  for dot in reverse 0..name.size {
    if name[dot] != '.' { continue }

    before = best_match(patterns, each => each.match_stem(name, dot, pairs_brackets)) else continue
    if pairs_brackets and unpaired_mark_after(patterns, name, dot) is some(later) { return later }

    after =
      best_match(patterns, each => each.match_after(name, dot, pairs_brackets)) else return before

    // A tool takes its own dotted mark for an extension, and so puts the next one before it.
    is_extension = after.is_dotted and after.source.size == dot
    return if is_extension and before.is_dotted { before } else { after }
  }

  best_match(patterns, each => each.match_stem(name, name.size, pairs_brackets))
}

// A search that pairs brackets can't see a mark by "Bo :)", and would take it for an extension.
fn unpaired_mark_after(patterns: [Pattern], name: Str, dot: Size) -> Match? {
  if not has_paired_brackets(name[..dot]) { return none }  // The dot may be inside a mark.

  later = try match_latest(patterns, name[dot..])
  if has_paired_brackets(try later.who) { return none }
  Match { ..later, source: name[..dot] + later.source }
}

// A pattern that removes more has swallowed an earlier conflict too. The mark settles a tie, so
// that the order of the patterns doesn't.
fn best_match(patterns: [Pattern], attempt: fn(Pattern) -> Match?) -> Match? {
  patterns.filter_map(attempt)
    .min_by(each => (-each.source.size, each.who is none, each.timeless_mark[..]))
}

// The rest of the name, after the stem, is its extension.
fn Pattern.match_stem(self, name: Str, stem_size: Size, pairs_brackets: Bool) -> Match? {
  (stem, extension) = (name[..stem_size], name[stem_size..])
  if not (@has_extension or extension.is_empty()) or not @has_fixed_text_in(stem) { return none }

  var search = Search { pieces: @pieces, stem, pairs_brackets, name_start: stem.size }
  if not search.matches_from(0, 0) { return none }

  // A mark that comes before the name leaves it as much as it can, as one after it does.
  while search.name_start > 0 {
    var longer = Search { pieces: @pieces, stem, pairs_brackets, name_start: search.name_start - 1 }
    if not longer.matches_from(0, 0) { break }
    search = longer
  }

  Match {
    source: search.name + extension,
    who: search.who,
    timeless_mark: @timeless_mark(search.who else ""),
    is_dotted: @has_extension and @pieces[1] is :literal(text) and text.starts_with("."),
  }
}

// Matches a mark that's at the end of the name, and no earlier than `dot`.
fn Pattern.match_after(self, name: Str, dot: Size, pairs_brackets: Bool) -> Match? {
  if not @has_fixed_text_in(name[dot..]) { return none }
  found = try @match_stem(name, name.size, pairs_brackets)
  if found.source.starts_with(name[..dot]) { found } else { none }
}

// All that `{date}`, `{number}` and `{any}` match is taken for a time, so this isn't given any of
// it. Keep the text's form, "00" included. It goes into the digests that order twin folders, so two
// colleagues whose builds wrote it differently could each give up the folder that the other keeps.
fn Pattern.timeless_mark(self, who: Str) -> Text {
  var mark = "{who} 00 {@pieces.count(piece => piece is :placeholder(:date | :number | :any))}"
  for piece in @pieces {
    if piece is :literal(text) { mark.add(text) }
  }

  mark
}

fn Pattern.has_fixed_text_in(self, text: Str) -> Bool {
  not @pieces.any(piece => piece is :literal(literal) and not text.contains(literal))
}

// A backtracking search. It remembers its dead ends, or a hostile name could take exponential time.
type Search {
  pieces: [Piece],
  stem: Str,
  pairs_brackets: Bool,
  name_start: Size,  // the latest that `{name}` may start, and after a match, where it does
  dead_ends: Set<(Size, Size)> = Set(),
  name: Text = "",
  who: Text? = none,
}

fn Search.matches_from(edit self, piece: Size, start: Size) -> Bool {
  if piece == @pieces.size { return start == @stem.size }
  if @dead_ends.has((piece, start)) { return false }
  if @pieces[piece] is :placeholder(:name) and start > @name_start { return false }

  // The ends are tried from the best one downward, and then upward.
  best = @pieces[piece].best_end(@stem, start)
  for turn in start..=@stem.size {
    end = if turn <= best { best - (turn - start) } else { turn }
    text = @stem.slice(start, end) else continue  // `end` is inside a character.
    if @pieces[piece].accepts(text, @pairs_brackets) and @matches_from(piece + 1, end) {
      match @pieces[piece] {
        :literal(_) | :placeholder(:date | :number | :any) => {}
        :placeholder(:name) => (@name, @name_start) = (text, start)
        :placeholder(:who) | :dotless_who => @who = text
      }

      return true
    }
  }

  @dead_ends.add((piece, start))
  false
}

// Each piece takes as much as it can, so that `{name}` keeps the marks of earlier conflicts. But a
// digit may begin a time, so `{who}` goes no further past its first one than it has to.
fn Piece.best_end(self, stem: [u8], start: Size) -> Size {
  if self is not :placeholder(:who) | :dotless_who { return stem.size }
  start + (stem[start..].find_where(byte => byte.is_digit()) else return stem.size)
}

fn Piece.accepts(self, text: Str, pairs_brackets: Bool) -> Bool {
  match self {
    :literal(literal) => text == literal
    :placeholder(:name) => true  // It's empty for a name such as .profile.
    :placeholder(:who) => not text.is_blank() and (not pairs_brackets or has_paired_brackets(text))
    :dotless_who => not text.has('.') and Piece.placeholder(:who).accepts(text, pairs_brackets)
    :placeholder(:any) => not pairs_brackets or has_paired_brackets(text)
    :placeholder(:number) => is_number(text)
    :placeholder(:date) => is_date(text)
  }
}

fn is_number(text: [u8]) -> Bool { not text.is_empty() and text.all(byte => byte.is_digit()) }

fn is_date(text: [u8]) -> Bool {
  if text.size != 10 or text[4] != '-' or text[7] != '-' { return false }
  is_number(text[..4]) and is_number(text[5..7]) and is_number(text[8..])
}

fn has_paired_brackets(text: [u8]) -> Bool {
  var depth = 0
  for byte in text {
    if byte == '(' { depth += 1 }
    if byte == ')' { depth -= 1 }
    if depth < 0 { return false }
  }

  depth == 0
}
