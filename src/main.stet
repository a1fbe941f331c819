// The command line of `conflicts`, which surveys a synchronized folder's conflict copies.
import cli
import io
import system
import ./patterns { Pattern }
import ./report { shown }
import ./survey { Survey }

// **Read only.** The survey changes no file.
claim never uses files except [files.read]

// Groups a synchronized folder's conflict copies with their originals, and finds those that hold
// work found nowhere else. It changes nothing.
data Options {
  folder: cli.File,
  patterns: List<Text>,  // how copies are named, as in '{name} ({who} {date}){ext}'
} where not patterns.is_empty(), "say how copies are named, with --pattern"

Options is cli.Cli { folder as "FOLDER", patterns as "-p --pattern PATTERN" }

table Outcome     | exit_code: u8 {
  all_clear       | 0
  needs_attention | 1
  failed          | 2
  incomplete      | 3
}

type Failure { message: Text }

fn main() -> u8 {
  options = cli.read<Options>("conflicts") catch e { return cli.report(e) }
  outcome = run(options) catch e {
    return io.report(Outcome.failed.exit_code, "conflicts: {system.unquoted_line(e.message)}")
  }

  outcome.exit_code
}

fn run(options: Options) -> Outcome {
  naming = options.patterns.map(parse_pattern)
  found = survey.run(options.folder.path(), naming, []) catch e {
    fail Failure { message: e.unquoted() }
  }

  sections = found.families.map(report.family_section)
  io.write_stdout(
    if sections.is_empty() { "No conflict copies were found.\n" } else { sections.join("\n") }
  ) catch e {
    fail Failure { message: "the report is cut short: {e.reason}" }
  }

  for gap in found.gaps {
    io.print_error("conflicts: couldn't read {shown(gap.path)}: {gap.reason}")
  }

  outcome_of(found)
}

fn parse_pattern(text: Text) -> Pattern {
  patterns.parse(text) catch problem {
    fail Failure { message: "pattern '{text}': {problem.message}" }
  }
}

fn outcome_of(found: Survey) -> Outcome {
  if not found.gaps.is_empty() { return :incomplete }

  is_needed = found.families.any(
    family => family.members.any(member => member.finding is :needs_attention(_))
  )
  if is_needed { :needs_attention } else { :all_clear }
}
