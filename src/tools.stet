// The naming patterns of well-known synchronizing tools, as they write them in English.
import ./patterns { Match, Pattern }

pub type Tool = dropbox | nextcloud | seafile | syncthing

pub type Kind = file | folder

// How copies are named in the shared folder. The patterns include those of the tools.
pub type Naming { tools: List<Tool>, patterns: List<Pattern> }

pub fn Naming.new(tools: [Tool] = [], own_patterns: [Pattern] = []) -> Naming {
  Naming { tools, patterns: own_patterns + tools.flat_map(tool => tool.patterns()) }
}

// Undoes the latest conflict in a name. A temporary file has none, whatever pattern it fits.
pub fn Naming.match_latest(self, name: Str, kind: Kind) -> Match? {
  if kind == :file and @tools.any(tool => tool.is_temporary_file(name)) { return none }
  patterns.match_latest(@patterns, name)
}

fn Tool.patterns(self) -> List<Pattern> {
  texts: List<Str> = match self {
    :dropbox => [`{name} ({who}'s conflicted copy{any}){ext}`, `{name} (conflicted copy{any}){ext}`]
    :nextcloud => [
      `{name} (conflicted copy {who} {date} {number}){ext}`,
      `{name} (conflicted copy {date} {number}){ext}`,
    ]
    :seafile => [
      `{name} (SFConflict {who} {date}-{number}-{number}-{number}){ext}`,
      `{name} (SFConflict {date}-{number}-{number}-{number}){ext}`,
    ]
    :syncthing => [
      `{name}.sync-conflict-{number}-{number}-{who}{ext}`,
      `{name}.sync-conflict-{number}-{number}{ext}`,
      `{name}.sync-conflict-{number}-{number}-{ext}`,
    ]
  }

  parsed = texts.map(text => patterns.parse(text) catch _ { panic("a built-in pattern is faulty") })

  // Syncthing names a device by its ID, which never has a dot.
  if self == :syncthing { parsed.map(pattern => pattern.with_dotless_who()) } else { parsed }
}

// A download in progress is named after the file that it will become, which may be a conflict copy.
fn Tool.is_temporary_file(self, name: Str) -> Bool {
  self == :syncthing
    and (name.starts_with(".syncthing.") or name.starts_with("~syncthing~"))
    and name.ends_with(".tmp")
}

// The tool's own folders at the top, where it keeps old and deleted files, conflict copies
// included.
pub fn Tool.private_folders(self) -> List<Text> {
  match self {
    :dropbox => [".dropbox.cache"]
    :syncthing => [".stversions"]
    :nextcloud | :seafile => []
  }
}
