// These tests run the real main on a simulated machine.
import file_details
import io
import sim
import unix { Process }
import server/scenarios { CommandResult, main_host, run_command, write_file }
import ./model { Day, Folders, Letter, Model, Request, Team, remarks_in }

const survey_team = `team --pattern '{name} ({who} {number}){ext}'`

fn with_files(files: [(Str, [u8])], scene: fn()) {
  scenarios.run(main, autostart: false, files: files, scene)
}

const plans: [(Str, [u8])] = [
  ("team/plan.txt", "a\nb\n"),
  ("team/plan (Ann 1).txt", "a\nb\n"),
  ("team/plan (Bo 2).txt", "a\nx\n"),
  ("team/plan (Bo 2) (Cy 3).txt", "a\nx\ny\n"),
  ("team/logo.png", "\0old"),
  ("team/logo (Ann 1).png", "\0new"),
  ("team/untouched.txt", "a\n"),
]

test "each family is shown, with what became of each copy" with scenarios {
  expected = """
    logo.png
      logo (Ann 1).png
        needs attention: differs from logo.png, and they aren't both text

    plan.txt
      plan (Ann 1).txt
        identical to plan.txt
      plan (Bo 2).txt
        covered by plan (Bo 2) (Cy 3).txt
      plan (Bo 2) (Cy 3).txt
        needs attention: diverges from plan.txt: 2 new lines, starting at line 2

    """
  with_files(plans, () => {
    expect run_command("{survey_team} --families")
      == CommandResult { exit_code: 1, stdout: expected }
  })
}

test "each colleague gets a list of their copies that need attention" with scenarios {
  expected = """
    Ann: 2 copies, 1 needs attention
      logo (Ann 1).png
        differs from logo.png, and they aren't both text

    Bo: 1 copy, 0 need attention

    Cy: 1 copy, 1 needs attention
      plan (Bo 2) (Cy 3).txt
        diverges from plan.txt: 2 new lines, starting at line 2
        also holds the work of 1 other copy

    """
  with_files(plans, () => {
    expect run_command(survey_team) == CommandResult { exit_code: 1, stdout: expected }
  })
}

test "a report for one colleague has their copies, and their exit code" with scenarios {
  with_files(plans, () => {
    expect run_command("{survey_team} --for BO")
      == CommandResult { stdout: "Bo: 1 copy, 0 need attention\n" }
    expect run_command("{survey_team} --for Cy").exit_code == 1
    expect run_command("{survey_team} --for Bo --families").stdout.starts_with("plan.txt\n")
    expect run_command("{survey_team} --for Bob").stdout
      == "No conflict copy names Bob. They name Ann, Bo, Cy.\n"
  })
}

test "a colleague's devices and spellings share one list" with scenarios {
  with_files([("team/a (Zoé 1)", ""), ("team/b (ZOE\u{301} 1)", ""), ("team/c (X7 1)", "")], () => {
    outcome = run_command("{survey_team} --alias x7=Zoé {each("", "--for zoé", "--for X7")}")
    expect outcome.stdout.starts_with("Zoé: 3 copies, 3 need attention\n")
  })
}

test "an alias of an alias doesn't hide a copy from its colleague" with scenarios {
  with_files([("team/a (X7 1)", ""), ("team/b", ""), ("team/b (Ann 1)", "")], () => {
    aliases = each("--alias X7=Ann --alias Ann=Annie", "--alias Ann=Annie --alias X7=Ann")
    outcome = run_command("{survey_team} {aliases} {each("", "--for Ann", "--for Annie")}")
    expect outcome.exit_code == 1
    expect outcome.stdout.starts_with("Annie: 2 copies, 1 needs attention\n  a (X7 1)\n")
  })
}

test "a copy that names nobody is shown to everybody" with scenarios {
  expected = """
    Ann: 1 copy, 0 need attention

    (no colleague named): 1 copy, 1 needs attention
      a~
        has all of a, and 1 more line

    """
  with_files([("team/a", "x"), ("team/a (Ann 1)", "x"), ("team/a~", "x\ny")], () => {
    expect run_command(survey_team + ` -p '{name}~' --for Ann`)
      == CommandResult { exit_code: 1, stdout: expected }
    expect run_command(survey_team + ` -p '{name}~' --for Anne`).stdout
      .starts_with("No conflict copy names Anne. They name Ann.\n\n(no colleague named)")
  })
}

const duplicated_site: [(Str, [u8])] = [
  ("team/site/css/main", "a\nb\n"),
  ("team/site/index", "home\n"),
  ("team/site (Ann 1)/css/main", "b\n"),
  ("team/site (Ann 1)/index", "home\n"),
  ("team/site (Bo 1)/index", "home\n"),
  ("team/site (Bo 1)/shop/cart", "cart\n"),
  ("team/site (Bo 1)/shop/items/hat", "hat\n"),
]

test "a duplicated folder is summed up from its files" with scenarios {
  expected = """
    site/
      site (Ann 1)/
        holds nothing new: 1 identical, 1 covered, 0 kept
      site (Bo 1)/
        needs attention: 1 identical, 0 covered, 2 kept

    site/css/main

    """
  with_files(duplicated_site, () => {
    expect run_command("{survey_team} --families").stdout.starts_with(expected)
  })
}

test "a folder of new files takes one entry, unless one of them is another's" with scenarios {
  expected = """
    Bo: 3 copies, 2 need attention
      site (Bo 1)/shop/
        no originals of its 2 files were found in site/shop/

    """
  with_files(duplicated_site, () => {
    expect run_command("{survey_team} --for Bo").stdout == expected

    write_file("team/site (Bo 1)/shop/cart (Cy 2)", "basket\n")
    expect run_command("{survey_team} --for Bo").stdout.contains("  site (Bo 1)/shop/items/hat\n")
    expect run_command("{survey_team} --for Cy").stdout.contains("  site (Bo 1)/shop/cart (Cy 2)\n")
  })
}

test "a colleague isn't all clear while their folder holds another's work" with scenarios {
  expected = """
    Ann: 3 copies, 1 needs attention
      site (Ann 1)/
        holds a copy that needs attention on another list

    """
  with_files(duplicated_site, () => {
    write_file("team/site (Ann 1)/css/main (Cy 2)", "only here\n")
    expect run_command("{survey_team} --for Ann")
      == CommandResult { exit_code: 1, stdout: expected }
    expect run_command(survey_team).stdout.starts_with(expected)
    expect run_command("{survey_team} --for Ann --alias Cy=Ann").stdout
      .starts_with("Ann: 3 copies, 1 needs attention\n  site (Ann 1)/css/main (Cy 2)\n")
  })
}

test "a duplicated folder that wasn't all seen isn't called covered" with scenarios {
  with_files(duplicated_site, () => {
    locked = "team/site (Ann 1){each("", "/css", "/css/main")}"
    main_host().edit_disk(disk => disk.denied = [locked])
    outcome = run_command("{survey_team} --families")
    expect outcome.exit_code == 3
    expect outcome.stdout.contains("  site (Ann 1)/\n    couldn't all be read")
    expect run_command("{survey_team} --for Ann").stdout
      .contains("couldn't be read: access is denied")
  })
}

test "an empty duplicated folder is reported, and needs nobody" with scenarios {
  with_files([("team/d/a", "")], () => {
    main_host().edit_disk(disk => disk.folders["team/d (Ann 1)"] = true)
    expect run_command(survey_team) == CommandResult { stdout: "Ann: 0 copies, 0 need attention\n" }
    expect run_command("{survey_team} --for Ann --families").stdout
      == "d/\n  d (Ann 1)/\n    holds nothing new: 0 identical, 0 covered, 0 kept\n"
  })
}

test "one of the empty copies of a missing folder is kept" with scenarios {
  expected = """
    Ann: 1 copy, 1 needs attention
      d (Ann 1)/
        no original was found at d/

    Bo: 0 copies, 0 need attention

    """
  with_files([("team/a", "")], () => {
    io.make_folders("team/d (Ann 1)")
    io.make_folders("team/d (Bo 1)")
    expect run_command(survey_team) == CommandResult { exit_code: 1, stdout: expected }
  })
}

test "a tool brings its patterns, and its own folder is left out" with scenarios {
  name = "a.sync-conflict-20270102-093000-K7XQ2LM.c"
  with_files([("team/a.c", "x")], () => {
    write_file("team/{name}", "x")
    write_file("team/.stversions/{name}", "y")
    expect run_command("team --tool syncthing --alias K7XQ2LM=Ann")
      == CommandResult { stdout: "Ann: 1 copy, 0 need attention\n" }
  })
}

test "Dropbox's cache is left out only for Dropbox" with scenarios {
  with_files([("team/.dropbox.cache/a (conflicted copy 2027-01-02 093000)", "x")], () => {
    expect run_command("team --tool dropbox").exit_code == 0
    expect run_command("team --tool nextcloud").exit_code == 1
  })
}

test "a folder with no copies is all clear" with scenarios {
  with_files([("team/a", "")], () => {
    expect run_command(survey_team) == CommandResult { stdout: "No conflict copies were found.\n" }
  })
}

test "an unreadable original covers nothing, and the survey is incomplete" with scenarios {
  with_files([("team/a", "x"), ("team/a (Ann 1)", "x")], () => {
    main_host().edit_disk(disk => disk.denied = ["team/a"])
    outcome = run_command(survey_team)
    expect outcome.exit_code == 3
    expect outcome.stdout.contains("its original, a, couldn't be read")
    expect outcome.stderr == "conflicts: couldn't read a: access is denied\n"
  })
}

test "a wrong command line is refused" with scenarios {
  with_files(plans, () => {
    expect run_command("team").exit_code == 2
    expect run_command("{survey_team} --alias {each("a", "a=", "=b", "a=b --alias A=c")}").exit_code
      == 2
    expect run_command("team -p '*.old'") == CommandResult {
      exit_code: 2,
      stderr: "conflicts: pattern '*.old': it needs \{name} exactly once\n",
    }

    expect run_command(`nowhere -p '{name}~'`)
      == CommandResult { exit_code: 2, stderr: "conflicts: nowhere: no such file or folder\n" }
  })
}

// The copy never has the original's contents at the same moment, but a survey that mixed the old
// original with the new copy would call them identical.
test "files that change during the survey aren't compared across the change" with scenarios {
  with_files([("team/a", "1\n"), ("team/a (Ann 1)", "2\n")], () => {
    operation = each(1..=60)
    (outcome, change) = sim.pause_at_file_operation(
      operation,
      1m,
      () => run_command(survey_team),
      _ => {
        write_file("team/a", "3\n")
        write_file("team/a (Ann 1)", "1\n")
      },
    )

    if operation == 60 { expect change is none }  // So no operation was left out.
    expect outcome.stdout.starts_with("Ann: 1 copy, 1 needs attention\n")
  })
}

test "a folder that's renamed during the walk isn't overlooked" with scenarios {
  with_files(
    [("team/d/a", "1\n"), ("team/d (Ann 1)/a", "1\n"), ("team/d (Ann 1)/y/b", "2\n")],
    () => {
      (outcome, _) = sim.pause_at_file_operation(
        each(1..=30),
        1m,
        () => run_command("{survey_team} --families"),
        _ => io.rename("team/d (Ann 1)/y", "team/d (Ann 1)/z"),
      )

      expect not outcome.stdout.contains("holds nothing new")
    },
  )
}

// The work is a copy wherever it goes, by its own name or by its folder's. It moves to a part of
// the walk that's done, under way or still to come.
test "work that moves at any moment of the survey is reported" with scenarios {
  (top, name) = each(("team/d (Ann 1)", "work"), ("team/d", "work (Ann 1)"))
  (from, to) =
    ("{top}/m{each("", "/{name}")}", "{top}/{each("a/", "", "z/")}{each("b", "y")} {name}")
  operation = each(1..=100)
  with_files([], () => {
    write_file("{top}/m/{name}", "only here\n")
    main_host().edit_disk(disk => {
      for folder in ["{top}/a", "{top}/z"] { disk.folders[folder] = true }
    })

    (outcome, move) = sim.pause_at_file_operation(
      operation,
      1m,
      () => run_command("{survey_team} --families"),
      _ => io.Folder.open_to_edit(".").rename(from, to),
    )

    if operation == 100 { expect move is none }  // So no operation was left out.
    expect outcome.stdout.contains("work")
    if outcome.stderr.is_empty() {
      expect outcome.exit_code == 1
    } else {
      expect outcome.exit_code == 3  // The folder moved just as it was being opened.
        and outcome.stderr.starts_with("conflicts: couldn't read {from.trim_prefix("team/")}: ")
    }
  })
}

test "whichever disk call fails, new work is never reported as all clear" with scenarios {
  with_files([("team/d/a", "1\n"), ("team/d (Ann 1)/a", "1\n2\n")], () => {
    call = each(0..=80)
    main_host().edit_disk(disk => disk.failing_calls = [call])
    outcome = run_command("{survey_team} --families")
    expect not outcome.stdout.contains("holds nothing new")
      and not outcome.stdout.contains("covered by")
    expect if outcome.stderr.is_empty() {
      outcome.exit_code == 1
    } else {
      outcome.exit_code is 2 | 3
    }

    if call == 0 { expect outcome.exit_code == 2 }
    if call == 80 { expect outcome.exit_code == 1 }  // So no call was left out.
  })
}

// Writes the team's files below `top`, and checks the verdict on each.
fn plant_and_judge(top: Str, team: Team) -> Model {
  write_file("{top}/untouched", "")
  for file in team.files {
    write_file("{top}/{file.place.path(team.day)}", file.body.bytes)
  }

  if team.locked is some(path) {
    main_host().edit_disk(disk => disk.denied = ["{top}/{path}"])
  }

  judged = Model.new(team, remarks_in(run_command("{top} {team.options()} --families").stdout))
  judged.check_verdicts()
  judged
}

type Depth = Int where 1 <= it <= 3

// `lock` picks a file, and then the file itself or a folder on its path.
fn team_with_lock(planted: Folders, lock: (u8, Depth)?) -> Team {
  var team = Team.new(planted, 0)
  if lock is some((choice, depth)) and not team.files.is_empty() {
    team.locked = team.files[Int(choice) % team.files.size].place.cut_to(depth).path(team.day)
  }

  team
}

test "both reports on a generated folder are the model's, for any reader" (
  planted: Folders,
  lock: (u8, Depth)?,
  ignored: Letter?,
  request: Request,
) with scenarios {
  team = Team { ..team_with_lock(planted, lock), ignored }
  with_files([], () => {
    expected = plant_and_judge("team", team)
    lists = run_command("team {team.options()} {request.options()}")
    by_family = run_command("team {team.options()} {request.options()} --families")
    expect lists.stdout.lower_ascii() == expected.lists(request)
    expect remarks_in(by_family.stdout) == expected.remarks_by_family(request)
    for outcome in [lists, by_family] {
      expect outcome.exit_code == expected.exit_code(request)
        and outcome.stderr == expected.stderr()
    }
  })
}

// The bytes of each file that's kept, with its path less the dates.
fn kept_on(day: Day, top: Str, planted: Folders) -> List<(Text, Text)> {
  team = Team.new(planted, day)
  judged = plant_and_judge(top, team)
  kept = team.files.filter(file => judged.is_kept(file.place))
  kept.map(file => (file.place.path(none), "{file.body.bytes}")).sorted()
}

test "other dates in the names keep the same files" (planted: Folders, day: Day) with scenarios {
  with_files([], () => {
    expect kept_on(day, "later", planted) == kept_on(0, "team", planted)
  })
}

test "the same one of two copies with the same work is kept on every date" with scenarios {
  day = each(1..=8)
  first = "p (Ann's conflicted copy 2027-01-0{day}).txt"
  second = each("{day} 1", "{day + 1}")
  with_files([("team/p.txt", "a\n")], () => {
    write_file("team/{first}", "b\n")
    write_file("team/p (Ann's conflicted copy 2027-01-0{second}).txt", "b\r\n")
    expect run_command("team --tool dropbox").stdout
      .starts_with("Ann: 2 copies, 1 needs attention\n  {first}\n")
  })
}

test "the dates of a colleague's two duplicated folders don't decide whether one can go"
    with scenarios {
  fuller = "d (Ann's conflicted copy 2027-01-10)"
  lesser = "d (Ann's conflicted copy 2027-01-{each(2, 3, 4, 5, 11, 12, 13, 14).zero_pad(2)})"
  with_files([("team/d/a", "old\n")], () => {
    for path in ["{fuller}/a", "{fuller}/b", "{lesser}/a"] { write_file("team/{path}", "new\n") }
    expect run_command("team --tool dropbox --families").stdout
      .contains("  {lesser}/\n    holds nothing new")
  })
}

test "a Seafile copy that names nobody is reported" with scenarios {
  expected = """
    (no colleague named): 1 copy, 1 needs attention
      plan (SFConflict 2027-01-02-09-30-00).txt
        has all of plan.txt, and 1 more line

    """
  with_files([("team/plan.txt", "venue\n")], () => {
    write_file("team/plan (SFConflict 2027-01-02-09-30-00).txt", "venue\nband\n")
    expect run_command("team --tool seafile") == CommandResult { exit_code: 1, stdout: expected }
  })
}

test "a nameless Seafile mark counts before or after a named one" with scenarios {
  ann = "(SFConflict ann@team.example 2027-01-01-08-00-00)"
  nobody = "(SFConflict 2027-01-02-09-30-00)"
  bo = "(SFConflict bo@team.example 2027-01-03-10-00-00)"
  expected = """
    bo@team.example: 1 copy, 0 need attention

    (no colleague named): 1 copy, 1 needs attention
      plan {ann} {nobody}.txt
        has all of plan.txt, and 1 more line

    """
  with_files([("team/plan.txt", "venue\n")], () => {
    write_file("team/plan {ann} {nobody}.txt", "venue\nband\n")
    write_file("team/plan {nobody} {bo}.txt", "venue\n")
    expect run_command("team --tool seafile") == CommandResult { exit_code: 1, stdout: expected }
  })
}

test "bytes decide between two copies whose marks differ in the hour" with scenarios {
  (with_lf, with_crlf) = each(("17", "09"), ("09", "17"))
  expected = """
    Ann: 2 copies, 1 needs attention
      p (Ann 2027-01-02 {with_lf}).txt
        diverges from p.txt: 1 new line, starting at line 1
        also holds the work of 1 other copy

    """
  with_files([("team/p.txt", "x\n")], () => {
    write_file("team/p (Ann 2027-01-02 {with_lf}).txt", "y\n")
    write_file("team/p (Ann 2027-01-02 {with_crlf}).txt", "y\r\n")
    expect run_command(`team --pattern '{name} ({who} {date} {number}){ext}'`)
      == CommandResult { exit_code: 1, stdout: expected }
  })
}

test "a Syncthing mark with an empty device names nobody" with scenarios {
  expected = """
    (no colleague named): 1 copy, 1 needs attention
      plan.sync-conflict-20270102-093000-.txt
        has all of plan.txt, and 1 more line

    """
  with_files([("team/plan.txt", "venue\n")], () => {
    write_file("team/plan.sync-conflict-20270102-093000-.txt", "venue\nband\n")
    expect run_command("team --tool syncthing") == CommandResult { exit_code: 1, stdout: expected }
  })
}

const syncthing_copy = "plan.sync-conflict-20270102-093000-AAAAAAA.txt"

test "a download in progress isn't a Syncthing copy" with scenarios {
  with_files([("team/plan.txt", "venue\n")], () => {
    write_file("team/{syncthing_copy}", "venue\n")
    write_file("team/.syncthing.{syncthing_copy}.tmp", "ven")
    write_file("team/docs/~syncthing~{syncthing_copy}.tmp", "ba")
    expect run_command("team --tool syncthing")
      == CommandResult { stdout: "AAAAAAA: 1 copy, 0 need attention\n" }
  })
}

test "a download in a duplicated folder is surveyed like any other file" with scenarios {
  folder = "docs.sync-conflict-20270102-093000-BBBBBBB"
  expected = """
    BBBBBBB: 2 copies, 1 needs attention
      {folder}/.syncthing.{syncthing_copy}.tmp
        no original was found at docs/.syncthing.{syncthing_copy}.tmp

    """
  with_files([("team/docs/plan.txt", "venue\n")], () => {
    write_file("team/{folder}/plan.txt", "venue\n")
    write_file("team/{folder}/.syncthing.{syncthing_copy}.tmp", "ba")
    expect run_command("team --tool syncthing") == CommandResult { exit_code: 1, stdout: expected }
  })
}

test "a second extension doesn't hide a Syncthing copy from its colleague" with scenarios {
  expected = """
    Ann: 1 copy, 1 needs attention
      {syncthing_copy}.bak
        has all of plan.txt.bak, and 1 more line

    """
  with_files([("team/plan.txt.bak", "venue\n")], () => {
    write_file("team/{syncthing_copy}.bak", "venue\nband\n")
    expect run_command("team --tool syncthing --alias AAAAAAA=Ann --for Ann")
      == CommandResult { exit_code: 1, stdout: expected }
  })
}

// Ann, Bo and Cy begin with the same work. A change comes before the file is read, while its family
// is read or after that, and it must never be put down to either of the other two.
test "a copy that changes goes to a person, and those that were like it keep their work"
    with scenarios {
  (changed, keeper, spare) = each(("Ann", "Bo", "Cy"), ("Bo", "Ann", "Cy"))
  bytes = each("1\n3\n", "1\n2\n3\n", "1\n\0\n")
  with_files([("team/a", "1\n")], () => {
    var outcomes = List<CommandResult>(), operation = 1
    loop {
      for who in ["Ann", "Bo", "Cy"] { write_file("team/a ({who} 1)", "1\n2\n") }
      (outcome, change) = sim.pause_at_file_operation(
        operation,
        1m,
        () => run_command("{survey_team} --families"),
        _ => write_file("team/a ({changed} 1)", bytes),
      )

      outcomes.push(outcome)
      if change is none { break }
      operation += 1
    }

    outcomes.dedup()
    expect outcomes.map(outcome => outcome.exit_code) == [1, 3, 1]
    remarks = remarks_in(outcomes[1].stdout)
    expect (try remarks.get("a ({changed} 1)")).starts_with("needs attention: couldn't be read")
    expect remarks.get("a ({keeper} 1)") == "needs attention: has all of a, and 1 more line"
    expect remarks.get("a ({spare} 1)") == "identical to a ({keeper} 1)"

    write_file("team/a ({changed} 1)", bytes)
    expect outcomes[0] == run_command("{survey_team} --families")
  })
}

const dropbox_team = "team --tool dropbox"

const conflicted: [(Str, [u8])] = [
  ("team/plan.txt", "venue\nbudget\n"),
  ("team/plan (Ann's conflicted copy 2027-01-02).txt", "venue\nband\n"),
  ("team/plan (Bo's conflicted copy 2027-01-01).txt", "venue\nband\ncake\n"),
  ("team/plan (conflicted copy 2027-01-03).txt", "venue\nbudget\n"),
  ("team/docs/a.txt", "a\nb\n"),
  ("team/docs/c.txt", "c\n"),
  ("team/docs (Ann's conflicted copy 2027-01-02)/a.txt", "a\n"),
  ("team/docs (Ann's conflicted copy 2027-01-02)/c (Bo's conflicted copy 2027-01-01).txt", "c\n"),
  ("team/docs (Bo's conflicted copy 2027-01-01)/a.txt", "a\nb\n"),
  ("team/docs (Bo's conflicted copy 2027-01-01)/c.txt", "c\nd\n"),
]

const spare_entries = """
    docs (Ann's conflicted copy 2027-01-02)/
      holds nothing new: 1 identical, 1 covered, 0 kept
    docs (Bo's conflicted copy 2027-01-01)/a.txt
      identical to docs/a.txt
    plan (Ann's conflicted copy 2027-01-02).txt
      covered by plan (Bo's conflicted copy 2027-01-01).txt
    plan (conflicted copy 2027-01-03).txt
      identical to plan.txt

  """

// All that's below `top`, with its permissions, and a file's bytes and modification time. A
// folder's path ends with a slash.
fn tree(top: Path) -> Map<Text, Text> {
  var found = Map<Text, Text>()
  if not io.exists(top) { return found }

  denied = main_host().edit_disk(disk => replace(edit disk.denied, []))
  folder = io.Folder.open_to_read(top)
  for entry in folder.walk("", _ => true, on_failure: (path, e) => found["{path}/?"] = "{e}") {
    mode = file_details.metadata_in(folder, entry.name)?.mode else panic("it was just listed")
    match entry.stat.kind {
      :folder => found["{entry.name}/"] = "{mode}"
      :file => found[entry.name] = "{mode} {entry.stat.modified} {folder.read_text(entry.name)}"
      else => found[entry.name] = file_details.link_target_in(folder, entry.name).utf8_lossy()
    }
  }

  main_host().edit_disk(disk => disk.denied = denied)
  found
}

// The files in all of `tops`, in order. One that's in two of them is there twice.
fn files_in(tops: [Path]) -> List<(Text, Text)> {
  entries = tops.flat_map(top => tree(top).map((path, state) => (path, state)))
  entries.filter(entry => not entry.0.ends_with("/")).sorted()
}

// A dry run comes first. It has to change nothing, and say what the real one then does.
fn rehearse_and_run(arguments: Str) -> CommandResult {
  before = tree(".")
  rehearsed = run_command("{arguments} --dry-run")
  expect tree(".") == before

  outcome = run_command(arguments)
  stdout =
    outcome.stdout.replace("Set aside", "Would set aside").replace("Put back", "Would put back")
  expect rehearsed == CommandResult { ..outcome, stdout }
  outcome
}

test "the spare copies are set aside, and those that need attention stay" with scenarios {
  expected = """
    Bo: 2 copies, 2 need attention
      docs (Bo's conflicted copy 2027-01-01)/c.txt
        has all of docs/c.txt, and 1 more line
      plan (Bo's conflicted copy 2027-01-01).txt
        diverges from plan.txt: 2 new lines, starting at line 2

    """
  with_files(conflicted, () => {
    expect rehearse_and_run("{dropbox_team} --set-aside spare") == CommandResult {
      exit_code: 1,
      stdout: "{spare_entries}Set aside 5 files.\nSome copies still need attention.\n",
    }

    expect run_command(dropbox_team) == CommandResult { exit_code: 1, stdout: expected }
    expect file_details.metadata("spare", follow: false)?.mode == 0o700
  })
}

test "a colleague sets aside their own copies, and those that name nobody" with scenarios {
  expected = """
      docs (Ann's conflicted copy 2027-01-02)/
        holds nothing new: 1 identical, 1 covered, 0 kept
      plan (Ann's conflicted copy 2027-01-02).txt
        covered by plan (Bo's conflicted copy 2027-01-01).txt
      plan (conflicted copy 2027-01-03).txt
        identical to plan.txt
    Set aside 4 files.

    """
  with_files(conflicted, () => {
    expect rehearse_and_run("{dropbox_team} --set-aside spare --for Ann")
      == CommandResult { stdout: expected }
  })
}

test "the notice of an unknown name comes before what's set aside" with scenarios {
  expected = """
    No conflict copy names Bob. They name Ann, Bo.

      plan (conflicted copy 2027-01-03).txt
        identical to plan.txt
    Set aside 1 file.

    """
  with_files(conflicted, () => {
    expect rehearse_and_run("{dropbox_team} --set-aside spare --for Bob")
      == CommandResult { stdout: expected }
  })
}

test "a missing folder is made even if nothing is spare" with scenarios {
  with_files([("team/a", "")], () => {
    expect rehearse_and_run("{survey_team} --set-aside spare")
      == CommandResult { stdout: "Set aside 0 files.\n" }
    expect io.exists("spare")
  })
}

test "the rest is set aside when part of the folder can't be read or changed" with scenarios {
  with_files(
    [("team/a", ""), ("team/a (Ann 1)", ""), ("team/d/b", ""), ("team/d/b (Bo 1)", "")],
    () => {
      (mode, failure) = each((0o500, "set aside d/b (Bo 1)"), (0, "read d"))
      file_details.chmod("team/d", mode)
      expect rehearse_and_run("{survey_team} --set-aside spare") == CommandResult {
        exit_code: 3,
        stdout: "  a (Ann 1)\n    identical to a\nSet aside 1 file.\n",
        stderr: "conflicts: couldn't {failure}: access is denied\n",
      }

      expect tree("spare").keys() == ["a (Ann 1)"]
    },
  )
}

test "a command that's refused changes nothing" with scenarios {
  with_files(conflicted, () => {
    for name in ["mine", "a (conflicted copy)"] { write_file("full/{name}", "") }
    before = tree(".")
    options = each(
      "--set-aside ./team/spare",
      "--set-aside team",
      "--set-aside .",
      "--set-aside full",
      "--set-aside full/mine",
      "--set-aside /tmp/new",
      "--set-aside /tmp/new/spare",
      "--set-aside spare --families",
      "--set-aside spare --alias x",
      "--put-back spare",
      "--put-back team",
      "--put-back .",
      "--put-back /tmp",
      "--put-back full --families",
      "--put-back full --for Ann",
      "--put-back full --set-aside spare",
    )
    outcome = rehearse_and_run("{dropbox_team} {options}")
    expect outcome.exit_code == 2 and outcome.stdout.is_empty() and not outcome.stderr.is_empty()
    expect run_command("nowhere --tool dropbox --set-aside spare").exit_code == 2
    expect tree(".") == before and not io.exists("/tmp/new")
  })
}

const spare_files = """
    docs (Ann's conflicted copy 2027-01-02)/a.txt
    docs (Ann's conflicted copy 2027-01-02)/c (Bo's conflicted copy 2027-01-01).txt
    docs (Bo's conflicted copy 2027-01-01)/a.txt
    plan (Ann's conflicted copy 2027-01-02).txt
    plan (conflicted copy 2027-01-03).txt

  """

test "putting back undoes setting aside, and leaves the folder ready for another" with scenarios {
  with_files(conflicted, () => {
    before = tree("team")
    expect rehearse_and_run("{dropbox_team} --set-aside spare").exit_code == 1
    expect rehearse_and_run("{dropbox_team} --put-back spare")
      == CommandResult { stdout: "{spare_files}Put back 5 files.\n" }
    expect tree("team") == before and io.list_names("spare").is_empty()
    expect rehearse_and_run("{dropbox_team} --put-back spare")
      == CommandResult { stdout: "Put back 0 files.\n" }
    expect rehearse_and_run("{dropbox_team} --set-aside spare --for Ann").exit_code == 0
  })
}

const anns_plan = "plan (Ann's conflicted copy 2027-01-02).txt"

test "a copy whose name is taken stays, and the rest are put back" with scenarios {
  menu = "old/menu (Bo's conflicted copy 2027-01-01).txt"
  with_files([("team/plan.txt", "venue\n"), ("spare/readme.txt", "mine\n")], () => {
    write_file("team/{anns_plan}", "new work\n")
    write_file("spare/{anns_plan}", "venue\n")
    write_file("spare/{menu}", "soup\n")
    expect rehearse_and_run("{dropbox_team} --put-back spare") == CommandResult {
      exit_code: 3,
      stdout: "  {menu}\nPut back 1 file.\n",
      stderr: "conflicts: couldn't put back {anns_plan}: it already exists\n",
    }

    expect io.read_text("team/{anns_plan}") == "new work\n"
    expect io.read_text("spare/{anns_plan}") == "venue\n"
    expect tree("spare").keys() == [anns_plan, "readme.txt"] and tree("team").has(menu)
  })
}

test "putting back is incomplete if part of the folder can't be listed" with scenarios {
  with_files([("team/a", ""), ("spare/a (Ann 1)", ""), ("spare/d/b (Bo 1)", "")], () => {
    file_details.chmod("spare/d", 0)
    expect rehearse_and_run("{survey_team} --put-back spare") == CommandResult {
      exit_code: 3,
      stdout: "  a (Ann 1)\nPut back 1 file.\n",
      stderr: "conflicts: couldn't read d: access is denied\n",
    }
  })
}

test "a dry run needs something to rehearse" with scenarios {
  with_files(conflicted, () => {
    outcome = run_command("{dropbox_team} --dry-run {each("", "--families")}")
    expect outcome.exit_code == 2 and outcome.stdout.is_empty()
  })
}

test "a folder that can't be made is refused, even in a dry run" with scenarios {
  Process.user.answer_next(1000)  // Root could make it on a real disk.
  with_files(conflicted, () => {
    io.make_folders("locked")
    file_details.chmod("locked", 0o500)
    expect rehearse_and_run("{dropbox_team} --set-aside locked/spare").exit_code == 2
  })
}

test "a folder whose parent is missing is refused, and nothing is made" with scenarios {
  with_files([("team/plan.txt", "venue\n")], () => {
    write_file("team/{anns_plan}", "venue\n")
    before = tree(".")
    expect rehearse_and_run("{dropbox_team} --set-aside old/spare")
      == CommandResult { exit_code: 2, stderr: "conflicts: DIR's parent doesn't exist\n" }
    expect tree(".") == before
  })
}

test "a link in the shared folder is refused, even if it leads out" with scenarios {
  with_files(conflicted, () => {
    io.make_folders("empty")
    file_details.make_symlink("../empty", "team/out")
    file_details.make_symlink("team", "shortcut")
    dir = each("team/out", "shortcut/out/", "team/out/new")
    outcome = rehearse_and_run("{dropbox_team} {each("--set-aside", "--put-back")} {dir}")
    expect outcome.exit_code == 2
      and outcome.stderr.ends_with("conflicts: {Refusal.overlaps.message}\n")
    expect rehearse_and_run("{dropbox_team} --set-aside team/../empty").exit_code == 1
  })
}

test "a generated folder's spares are the model's, lose no work, and all come back" (
  planted: Folders,
  lock: (u8, Depth)?,
  ignored: Letter?,
  request: Request,
) with scenarios {
  team = Team { ..team_with_lock(planted, lock), ignored }
  with_files([], () => {
    expected = plant_and_judge("team", team)
    (before, all_files) = (tree("team"), files_in(["team"]))
    outcome = rehearse_and_run("team {team.options()} --set-aside spare {request.options()}")
    expect outcome.stdout.lower_ascii() == expected.set_aside_report(request)
    expect outcome.exit_code == expected.exit_code(request) and outcome.stderr == expected.stderr()

    moved = expected.set_aside_files(request).map(place => place.path(team.day))
    expect files_in(["spare"]).map(file => file.0) == moved
    expect files_in(["team", "spare"]) == all_files
    team.check_no_work_is_lost(tree("team").keys())

    total = "Put back {moved.size.with_noun("file", "files")}.\n"
    expect rehearse_and_run("team {team.options()} --put-back spare")
      == CommandResult { stdout: moved.map(path => "  {path}\n").join("") + total }
    expect tree("team") == before and tree("spare").is_empty()
  })
}

// A file that goes alone, one in a folder that stays, and a folder that goes whole.
const three_spares: [(Str, [u8])] = [
  ("team/a", "1\n"),
  ("team/a (Ann 1)", "1\n"),
  ("team/d/b", "1\n2\n"),
  ("team/d/b (Bo 1)", "2\n"),
  ("team/d (Ann 1)/b", "1\n"),
  ("team/d (Ann 1)/b (Bo 1)", "2\n"),
]

const set_aside_team = `team --pattern '{name} ({who} {number}){ext}' --set-aside spare`
const put_back_team = `team --pattern '{name} ({who} {number}){ext}' --put-back spare`

// Runs `command` once for each of its file operations, and `interrupt` just before that operation.
// Each run starts from `three_spares` and `prepare`, and ends with `check`.
fn at_each_operation<T: Owned>(
  command: Str,
  prepare: fn(),
  interrupt: concurrent fn(Int) -> T,
  check: fn(CommandResult, T),
) {
  var operation = 1
  loop {
    for top in ["team", "spare", "other"] { io.Folder.open_to_edit(".").remove_tree(top) }
    for (path, bytes) in three_spares { write_file(path, bytes) }
    prepare()
    (outcome, interruption) =
      sim.pause_at_file_operation(operation, 1m, () => run_command(command), interrupt)
    check(outcome, interruption else break)
    operation += 1
  }

  expect operation > 50
}

fn contents_in(tops: [Path]) -> List<(Text, Text)> {
  files_in(tops).map(((path, state)) => (path, "{state.cut_last(' ').1 else ""}"))
}

fn planted_contents() -> List<(Text, Text)> {
  three_spares.map(((path, bytes)) => ("{path.trim_prefix("team/")}", bytes.utf8_lossy())).sorted()
}

test "wherever a command is killed, no file is lost, and all can be put back" with scenarios {
  command = each(set_aside_team, put_back_team)
  with_files(
    [],
    () => at_each_operation(
      command,
      () => if command == put_back_team { expect run_command(set_aside_team).exit_code == 0 },
      caller => sim.kill(caller),
      (_, _) => {
        expect contents_in(["team", "spare"]) == planted_contents()
        expect io.exists("team/a") and io.exists("team/d/b")
        if io.exists("spare") { expect run_command(put_back_team).exit_code == 0 }
        expect contents_in(["team"]) == planted_contents()
      },
    ),
  )
}

test "a failing disk loses no file, and its failure isn't hidden" with scenarios {
  command = each(set_aside_team, put_back_team)
  with_files(three_spares, () => {
    before = files_in(["team"])
    if command == put_back_team { expect run_command(set_aside_team).exit_code == 0 }

    outcome = simulate(except: [:power_loss], () => run_command(command))
    expect files_in(["team", "spare"]) == before
    if outcome.exit_code == 0 { expect outcome.stdout.ends_with(" 4 files.\n") }
  })
}

// A rename changes two folders, and a disk may keep just the new name, so a file may be in both.
test "a power cut loses no file" with scenarios {
  command = each(set_aside_team, put_back_team)
  with_files(three_spares, () => {
    before = files_in(["team"])
    if command == put_back_team { expect run_command(set_aside_team).exit_code == 0 }

    _ = simulate(() => run_command(command))
    expect Set.of(files_in(["team", "spare"])) == Set.of(before)
  })
}

test "work that's saved at any moment of setting aside is in the shared folder after it"
    with scenarios {
  path = each("team/a (Ann 1)", "team/d (Ann 1)/b", "team/d (Ann 1)/new")
  with_files(
    [],
    () => at_each_operation(
      set_aside_team,
      () => {},
      _ => write_file(path, "new work\n"),
      (outcome, _) => {
        expect scenarios.read_file(path) == "new work\n"
        expect not contents_in(["spare"]).any(file => file.1 == "new work\n")
        expect (outcome.exit_code == 3) == not outcome.stderr.is_empty()
      },
    ),
  )
}

test "a copy stays if its keeper loses its work at any moment before the move" with scenarios {
  (keeper, spare) = each(("a", "a (Ann 1)"), ("d/b", "d (Ann 1)/b"))
  with_files(
    [],
    () => at_each_operation(
      set_aside_team,
      () => {},
      _ => {
        write_file("team/{keeper}", "something else\n")
        tree("team").has(spare)
      },
      (outcome, was_there) => if was_there {
        expect tree("team").has(spare) and outcome.exit_code is 1 | 3
      },
    ),
  )
}

test "two commands at the same time lose no file, and take no keeper" with scenarios {
  second = "{survey_team} {each("--set-aside other", "--set-aside spare", "--put-back spare")}"
  with_files(
    [],
    () => at_each_operation(
      set_aside_team,
      () => {},
      _ => run_command(second),
      (_, _) => {
        expect contents_in(["team", "spare", "other"]) == planted_contents()
        expect io.exists("team/a") and io.exists("team/d/b")
      },
    ),
  )
}

test "a copy that stays is named with the file that changed" with scenarios {
  var complaints = Set<Text>()
  with_files(
    [],
    () => at_each_operation(
      set_aside_team,
      () => {},
      _ => write_file("team/a", "something else\n"),
      (outcome, _) => _ = complaints.add(outcome.stderr),
    ),
  )
  expect complaints.has(
    "conflicts: couldn't set aside a (Ann 1): a: it has changed since it was read\n"
  )
}

test "a changed copy that can't be brought back isn't lost, and its owner is told" with scenarios {
  var complaints = Set<Text>()
  with_files(
    [],
    () => at_each_operation(
      set_aside_team,
      () => {},
      _ => if io.exists("spare/a (Ann 1)") {
        write_file("spare/a (Ann 1)", "through an old handle\n")
        write_file("team/a (Ann 1)", "new work\n")
      },
      (outcome, _) => {
        _ = complaints.add(outcome.stderr)
        expect io.exists("spare/a (Ann 1)")
      },
    ),
  )
  expect complaints.any(text => text.contains("a (Ann 1): it moved, but may hold new work"))
}

const littered: [(Str, [u8])] = [
  ("team/plan.txt", "venue\n"),
  ("team/plan (Ann's conflicted copy 2027-01-02).txt", "venue\n"),
  ("team/plan (Bo's conflicted copy 2027-01-01).txt", "venue\nband\n"),
  ("team/.DS_Store", "\u{1}a"),
  ("team/.DS_Store (Ann's conflicted copy 2027-01-02)", "\u{1}b"),
  ("team/.DS_Store (Bo's conflicted copy 2027-01-01)", "\u{1}a"),
  ("team/pics/Thumbs.db", "\u{1}a"),
  (
    "team/pics/Thumbs (Bo's conflicted copy 2027-01-01) (Ann's conflicted copy 2027-01-02).db",
    "\u{1}c",
  ),
]

const without_junk = "team --tool dropbox --ignore .DS_Store --ignore Thumbs.db"

test "ignored files have no entry in either report, and aren't counted" with scenarios {
  lists = """
    Ann: 1 copy, 0 need attention

    Bo: 1 copy, 1 needs attention
      plan (Bo's conflicted copy 2027-01-01).txt
        has all of plan.txt, and 1 more line

    """
  by_family = """
    plan.txt
      plan (Ann's conflicted copy 2027-01-02).txt
        identical to plan.txt
      plan (Bo's conflicted copy 2027-01-01).txt
        needs attention: has all of plan.txt, and 1 more line

    """
  with_files(littered, () => {
    expect run_command(without_junk) == CommandResult { exit_code: 1, stdout: lists }
    expect run_command("{without_junk} --families")
      == CommandResult { exit_code: 1, stdout: by_family }
  })
}

test "ignored files aren't set aside, and putting back ignores nothing" with scenarios {
  with_files(littered, () => {
    expect rehearse_and_run("{without_junk} --for Ann --set-aside spare")
      == CommandResult { stdout: "  {anns_plan}\n    identical to plan.txt\nSet aside 1 file.\n" }
    expect tree("spare").keys() == [anns_plan]
    expect rehearse_and_run("{dropbox_team} --ignore '*.txt' --put-back spare")
      == CommandResult { stdout: "  {anns_plan}\nPut back 1 file.\n" }
  })
}

test "a folder whose copies are all ignored is all clear" with scenarios {
  with_files([], () => {
    write_file("team/~$plan.sync-conflict-20270102-093000-AAAAAAA.docx", "\u{1}a")
    write_file("team/docs/.plan.swp", "\u{1}a")
    write_file("team/docs/.plan.sync-conflict-20270102-093000-BBBBBBB.swp", "\u{1}b")
    expect run_command("team --tool syncthing --ignore '~$*.docx' --ignore '*.swp'")
      == CommandResult { stdout: "No conflict copies were found.\n" }
  })
}

test "work isn't ignored for its mark, its folder or a name that's only like its own"
    with scenarios {
  expected = """
    Ann: 1 copy, 1 needs attention
      cache/{anns_plan}
        has all of cache/plan.txt, and 1 more line

    """
  options =
    ["*conflicted*", "cache", "PLAN.TXT", "plan", "pla?.txt"].map(name => "--ignore '{name}'")
  with_files([("team/cache/plan.txt", "venue\n")], () => {
    write_file("team/cache/{anns_plan}", "venue\nband\n")
    expect run_command("{dropbox_team} {options.join(" ")}")
      == CommandResult { exit_code: 1, stdout: expected }
  })
}

test "a name to ignore is refused if it's empty or has a slash" with scenarios {
  with_files(littered, () => {
    io.make_folders("spare")
    name = each("''", "cache/plan.txt", "cache/")
    command = each("", "--set-aside spare", "--put-back spare")
    outcome = run_command("{dropbox_team} --ignore {name} {command}")
    expect outcome.exit_code == 2
      and outcome.stdout.is_empty()
      and outcome.stderr.contains("--ignore")
  })
}

test "a link, a pipe or a file that can't be read is ignored like any other" with scenarios {
  with_files([("team/a", ""), ("team/a (Ann 1)", "")], () => {
    file_details.chmod("team/a (Ann 1)", 0)
    file_details.make_symlink(".", "team/a (Bo 1)")
    file_details.make_pipe("team/a (Cy 1)", 0o600)
    expect run_command("{survey_team} --ignore a")
      == CommandResult { stdout: "No conflict copies were found.\n" }
  })
}

test "junk in a duplicated folder needs nobody, but stays where it is" with scenarios {
  with_files(
    [("team/d/a", "1\n"), ("team/d (Ann 1)/a", "1\n"), ("team/d (Ann 1)/junk", "\0")],
    () => {
      command = "{survey_team} --ignore junk --ignore 'd*'"
      expect run_command(command) == CommandResult { stdout: "Ann: 1 copy, 0 need attention\n" }
      expect run_command("{command} --families").stdout
        .contains("holds nothing new: 1 identical, 0 covered, 0 kept")
      expect rehearse_and_run("{command} --set-aside spare")
        == CommandResult { stdout: "  d (Ann 1)/a\n    identical to d/a\nSet aside 1 file.\n" }
      expect io.exists("team/d (Ann 1)/junk")
      expect run_command(command) == CommandResult { stdout: "Ann: 0 copies, 0 need attention\n" }
    },
  )
}
