import file_details
import system { FakeDisk }
import ./colleagues { Aliases, Audience }
import ./patterns
import ./tools { Naming }

with Fs, Disk, FileInfo, FileControl = FakeDisk.new()

fn plant() {
  for path in ["a", "a~Ann", "d/b", "d/e/c", "d~Ann/b", "d~Ann/e/c", "z", "z~Ann"] {
    Fs.write_file("team/{path}", "text\n")
  }
}

// Runs `meanwhile` after the survey. Returns what stayed, each with what stood in its way.
fn stuck_after(meanwhile: fn(io.Folder) fails io.Error) -> List<(Text, Text)> {
  found = survey.run("team", Naming.new(own_patterns: [patterns.parse(`{name}~{who}`)]), [])
  Fs.time += 1_000_000_000
  team = io.Folder.open_to_edit("team")
  meanwhile(team)

  chosen = spares.choose(found, Audience { aliases: Aliases.new(), reader: none })
  progress = carry_out("team", "spare", chosen)
  expect progress.moved.size + progress.stuck.size == chosen.size
  for spare in progress.moved {
    expect io.exists("spare/{spare.path()}") and not team.exists(spare.path())
  }

  expect io.list_names("spare").size == progress.moved.size
  progress.stuck.map(each => (each.path, each.obstacle.path))
}

table Touched   | path: Str   | spare: Str {
  file          | "a~Ann"     | "a~Ann"
  keeper        | "a"         | "a~Ann"
  inside        | "d~Ann/e/c" | "d~Ann/"
  inside_keeper | "d/e/c"     | "d~Ann/"
}

test "a copy stays, with its whole folder, if it or its keeper has changed or gone" {
  plant()
  touched = each(Touched.all)
  is_removed = each(true, false)
  stuck = stuck_after(team => if is_removed {
    team.remove(touched.path)
  } else {
    team.save(touched.path, "next\n")
  })

  expect stuck == [("{touched.spare}", "{touched.path}")]
}

test "a copy stays, with its whole folder, if it or its keeper is open for writing" {
  plant()
  touched = each(Touched.all)
  var writer: io.File? = none
  stuck = stuck_after(team => writer = team.open_to_write(touched.path))
  expect stuck == [("{touched.spare}", "{touched.path}")] and writer is not none
}

test "a folder stays whole if a file or a folder has arrived in it" {
  plant()
  path = each("d~Ann/new", "d~Ann/e/new")
  is_file = each(true, false)
  stuck = stuck_after(team => if is_file { team.save(path, "") } else { team.make_folders(path) })
  expect stuck == [("d~Ann/", "{path}")]
}

test "a folder stays whole if part of it can't be listed any more" {
  plant()
  io.make_folders("team/d~Ann/empty")
  expect stuck_after(_ => file_details.chmod("team/d~Ann/empty", 0)) == [("d~Ann/", "d~Ann/empty")]
}

test "moving one name of a file doesn't count as a change to its others" {
  plant()
  for name in ["a~Bo", "a~Cy"] { file_details.make_hard_link("team/a", "team/{name}") }
  expect stuck_after(_ => {}).is_empty()
}
