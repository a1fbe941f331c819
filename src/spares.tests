import io
import system { FakeDisk }
import ./colleagues { Aliases }
import ./patterns
import ./tools { Naming }

with Fs, Disk, FileInfo, FileControl = FakeDisk.new()

fn plant(files: [(Str, Str)]) {
  for (path, text) in files { Fs.write_file("team/{path}", text) }
}

fn survey_team() -> Survey {
  survey.run("team", Naming.new(own_patterns: [patterns.parse(`{name}~{who}`)]), [], ["junk"])
}

// Each path that's to go, with how many files it takes.
fn chosen_for(reader: Text?) -> List<(Text, Int)> {
  found = survey_team()
  chosen = choose(found, Audience { aliases: Aliases.new(), reader })
  chosen.map(spare => (spare.listed_path(), spare.file_count()))
}

test "identical and covered copies go, and kept ones stay" {
  plant([("a", "1\n2\n"), ("a~Ann", "1\n2\n"), ("a~Bo", "2\n"), ("a~Cy", "3\n"), ("b~Ann", "")])
  expect chosen_for(none) == [("a~Ann", 1), ("a~Bo", 1)]
  expect chosen_for("bo") == [("a~Bo", 1)]
}

test "the outermost folder that holds nothing new goes, with everyone's copies" {
  plant([("d/e/a", "1\n"), ("d~Ann/e~Bo/a", "1\n"), ("d~Ann/e/a~Cy", "1\n")])
  expect chosen_for(none) == [("d~Ann/", 2)]
  expect chosen_for("Ann") == [("d~Ann/", 2)]
  expect chosen_for("Bo") == [("d~Ann/e~Bo/", 1)]
  expect chosen_for("Cy") == [("d~Ann/e/a~Cy", 1)]
}

test "a folder with new work, or a part that can't be read, gives up only what's spare" {
  plant([("d/e/a", "1\n"), ("d~Ann/e/a", "1\n"), ("d~Ann/e~Bo/a", "1\n")])
  io.make_folders("team/d~Ann/f")
  if each(true, false) { plant([("d~Ann/f/new", "")]) } else { Fs.denied = ["team/d~Ann/f"] }
  expect chosen_for(none) == [("d~Ann/e/a", 1), ("d~Ann/e~Bo/", 1)]
}

test "a folder with an ignored file stays, less what's spare in it" {
  plant([("d/e/a", "1\n"), ("d~Ann/e/a", "1\n"), ("d~Ann/e~Bo/a", "1\n"), ("d~Annie/e/a", "1\n")])
  junk = each("junk", "junk~Cy", "e/junk", "f/g/junk")
  plant([("d/{junk}", ""), ("d~Ann/{junk}", "")])
  expect chosen_for(none) == [("d~Ann/e/a", 1), ("d~Ann/e~Bo/", 1), ("d~Annie/", 1)]
}

test "an empty duplicated folder goes, unless it's the last of its family" {
  for path in ["d", "d~Ann", "e~Ann", "e~Bo"] { io.make_folders("team/{path}") }
  expect chosen_for(none) == [("d~Ann/", 0), ("e~Bo/", 0)]
}

test "the order is that of the names' own bytes" {
  invalid = system.decode_file_name([0x80])
  for name in ["é", invalid, "Z", "a", "d/a"] { plant([(name, ""), ("{name}~Ann", "")]) }
  plant([("d~Ann/a", ""), ("d~Ann Li/a", "")])
  expect chosen_for(none).map(each => each.0)
    == ["Z~Ann", "a~Ann", "d/a~Ann", "d~Ann Li/", "d~Ann/", "{invalid}~Ann", "é~Ann"]
}
