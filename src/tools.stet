// The naming patterns of well-known synchronizing tools, as they write them in English.
import ./patterns { Pattern }

pub type Tool = dropbox | nextcloud | seafile | syncthing

pub fn Tool.naming(self) -> List<Pattern> {
  texts: List<Str> = match self {
    :dropbox => [`{name} ({who}'s conflicted copy{any}){ext}`, `{name} (conflicted copy{any}){ext}`]
    :nextcloud => [
      `{name} (conflicted copy {who} {date} {number}){ext}`,
      `{name} (conflicted copy {date} {number}){ext}`,
    ]
    :seafile => [
      `{name} (SFConflict {who} {date}-{number}-{number}-{number}){ext}`,
      `{name} (SFConflict {date}-{number}-{number}-{number}){ext}`,
    ]
    :syncthing => [
      `{name}.sync-conflict-{number}-{number}-{who}{ext}`,
      `{name}.sync-conflict-{number}-{number}{ext}`,
    ]
  }

  texts.map(text => patterns.parse(text) catch _ { panic("a built-in pattern is faulty") })
}

// The tool's own folders at the top, where it keeps old and deleted files, conflict copies
// included.
pub fn Tool.private_folders(self) -> List<Text> {
  match self {
    :dropbox => [".dropbox.cache"]
    :syncthing => [".stversions"]
    :nextcloud | :seafile => []
  }
}
