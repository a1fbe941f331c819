// The command line of `conflicts`, which surveys a synchronized folder's conflict copies.
import cli
import io
import system
import ./aside { Refusal }
import ./colleagues { Aliases, Audience }
import ./disk { Gap }
import ./folders { keeps_nothing, members_of }
import ./ignoring { IgnoredName }
import ./patterns { Pattern }
import ./putting_back
import ./report { shown }
import ./setting_aside
import ./spares
import ./survey { Survey }
import ./tools { Naming, Tool }

// **A plain survey or a dry run changes nothing.** Two functions make all the changes, and each is
// called only if the command line asks for it.
claim never uses files except [files.read, setting_aside.carry_out, putting_back.carry_out]

claim before setting_aside.carry_out {
  any cli.read<Options> returned options { options.set_aside is not none and not options.dry_run }
}

claim before putting_back.carry_out {
  any cli.read<Options> returned options { options.put_back is not none and not options.dry_run }
}

// **No file is deleted, replaced or written,** wherever the program stops.
claim never uses files except [
  files.read,
  io.Folder.open_to_edit,
  io.make_private_folders,
  io.Folder.make_folders,
  io.Folder.rename_new,
  io.Folder.remove_folder_if_empty,
]

// Groups a synchronized folder's conflict copies with their originals, and finds those that hold
// work found nowhere else. It changes nothing, unless it's asked to move the spare ones.
data Options {
  folder: cli.File,
  tools: List<Tool>,  // use this tool's naming patterns
  patterns: List<Text>,  // how copies are named, as in '{name} ({who} {date}){ext}'
  aliases: List<Text>,  // give a device's or an account's copies to this colleague
  ignored: List<IgnoredName>,  // leave out files of this name, and their copies; * matches anything
  reader: Text?,  // report to one colleague only
  families: Bool,  // show every copy by family, in place of the colleagues' lists
  set_aside: cli.File?,  // move the spare copies to this folder, which must be empty or missing
  put_back: cli.File?,  // move the copies in this folder back
  dry_run: Bool,  // say what would be set aside or put back, and change nothing
}
  where tools.size + patterns.size > 0, "say how copies are named, with --tool or --pattern",
    set_aside is none or put_back is none, "--set-aside and --put-back don't go together",
    not families or (set_aside is none and put_back is none), "--families is for a plain survey",
    put_back is none or reader is none, "--put-back doesn't go with --for",
    not dry_run or set_aside is not none or put_back is not none,
    "--dry-run needs --set-aside or --put-back"

Options is cli.Cli {
  folder as "FOLDER", tools as "-t --tool"
  patterns as "-p --pattern PATTERN", aliases as "--alias DEVICE=NAME", reader as "--for NAME"
  ignored as "--ignore NAME", set_aside as "--set-aside DIR", put_back as "--put-back DIR"
}

table Outcome     | exit_code: u8 {
  all_clear       | 0
  needs_attention | 1
  failed          | 2
  incomplete      | 3
}

type Failure { message: Text }

fn main() -> u8 {
  options = cli.read<Options>("conflicts") catch e { return cli.report(e) }
  outcome = run(options) catch e {
    message: Text = match e {
      Failure(failure) => failure.message
      Refusal(refusal) => refusal.message
      io.Error(failure) => failure.unquoted()
    }

    return io.report(Outcome.failed.exit_code, "conflicts: {system.unquoted_line(message)}")
  }

  outcome.exit_code
}

fn run(options: Options) -> Outcome {
  naming = Naming.new(options.tools, options.patterns.map(parse_pattern))
  skipped = options.tools.flat_map(tool => tool.private_folders())
  audience = Audience { aliases: parse_aliases(options.aliases), reader: options.reader }
  shared = options.folder.path()
  if options.set_aside is some(dir) {
    aside.check_for_setting_aside(dir.path(), shared)
    found = survey.run(shared, naming, skipped, options.ignored)
    return set_aside(shared, dir.path(), found, audience, options.dry_run)
  }

  if options.put_back is some(dir) {
    aside.check_for_putting_back(dir.path(), shared)
    planned = putting_back.plan(shared, dir.path(), naming, skipped)
    return put_back(shared, dir.path(), planned, options.dry_run)
  }

  found = survey.run(shared, naming, skipped, options.ignored)
  text = report.text(found, if options.families { :by_family } else { :by_colleague }, audience)
  print(text, found.gaps)
  outcome_of(found, audience)
}

fn set_aside(
  shared: Path,
  dir: Path,
  found: Survey,
  audience: Audience,
  is_dry_run: Bool,
) -> Outcome {
  chosen = spares.choose(found, audience)
  progress = if is_dry_run {
    setting_aside.preview(shared, dir, chosen)
  } else {
    setting_aside.carry_out(shared, dir, chosen)
  }

  failures = report.failures("set aside", progress.stuck)
  print(report.set_aside_text(found, audience, progress.moved, is_dry_run), found.gaps, failures)
  if failures.is_empty() { outcome_of(found, audience) } else { :incomplete }
}

fn put_back(shared: Path, dir: Path, planned: putting_back.Plan, is_dry_run: Bool) -> Outcome {
  progress = if is_dry_run {
    putting_back.preview(shared, dir, planned)
  } else {
    putting_back.carry_out(shared, dir, planned)
  }

  failures =
    report.failures("put back", progress.stuck) + report.failures("remove", progress.unremoved)
  print(report.put_back_text(progress.files, is_dry_run), planned.gaps, failures)
  if failures.is_empty() and planned.gaps.is_empty() { :all_clear } else { :incomplete }
}

fn print(text: Str, gaps: [Gap], failures: [Text] = []) {
  io.write_stdout(text) catch e {
    complain(failures)  // The other moves were made, so these still matter.
    fail Failure { message: "the report is cut short: {e.reason}" }
  }

  complain(gaps.map(gap => "couldn't read {shown(gap.path)}: {gap.reason}") + failures)
}

fn complain(messages: [Text]) {
  for message in messages { io.print_error("conflicts: {message}") }
}

fn parse_pattern(text: Text) -> Pattern {
  patterns.parse(text) catch problem {
    fail Failure { message: "pattern '{text}': {problem.message}" }
  }
}

fn parse_aliases(definitions: [Text]) -> Aliases {
  var aliases = Aliases.new()
  for definition in definitions {
    aliases.add(definition) catch problem {
      fail Failure { message: "alias '{definition}': {problem.message}" }
    }
  }

  aliases
}

fn outcome_of(found: Survey, audience: Audience) -> Outcome {
  // **All clear means all clear.** Everything was seen, and no copy of the audience's needs them.
  // They can delete their duplicated folders too, whoever's copies are in them.
  claim (result == :all_clear)
    == (found.gaps.size == 0
      and every family in found.families {
        every member in family.members {
          member.finding is not :needs_attention(_) or not audience.is_concerned_by(member.lineage)
        }
      }
      and every folder in found.copied_folders {
        if audience.is_concerned_by(folder.lineage) {
          keeps_nothing(folder.path, members_of(found.families))
        }
      })

  claim (result == :incomplete) == (found.gaps.size > 0) and result != :failed

  if not found.gaps.is_empty() { return :incomplete }

  for family in found.families {
    for member in family.members {
      if member.finding is :needs_attention(_) and audience.is_concerned_by(member.lineage) {
        return :needs_attention
      }
    }
  }

  summaries = folders.summarize(found)
  for folder in found.copied_folders {
    summary = summaries.by_path.get(folder.path) else panic("each copied folder has a summary")
    if audience.is_concerned_by(folder.lineage) and not summary.is_covered() {
      return :needs_attention
    }
  }

  :all_clear
}
