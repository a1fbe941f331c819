import ./families

// The original, the number of conflicts and the colleague.
fn traced(tools: [Tool], name: Text) -> (Text, Int, Text?)? {
  copies = families.copies_among(tools.flat_map(tool => tool.naming()), [name])
  lineage = (try copies.first()).lineage
  (lineage.original, lineage.conflicts, lineage.who)
}

test "Dropbox" {
  expect traced([:dropbox], "a (Ann's Mac (2)'s conflicted copy 2027-01-02 (1)).c")
    == ("a.c", 1, "Ann's Mac (2)")
  expect traced([:dropbox], "a (Bo's conflicted copy 2027-01-02) (conflicted copy).c")
    == ("a.c", 2, none)
}

test "Nextcloud" {
  expect traced([:nextcloud], "a (conflicted copy Ann Li 2027-01-02 093000).c")
    == ("a.c", 1, "Ann Li")
  expect traced([:nextcloud], "a (conflicted copy 2027-01-02 093000).c") == ("a.c", 1, none)
}

test "Seafile" {
  expect traced([:seafile], "a (SFConflict ann@example.com 2027-01-02-09-30-00)")
    == ("a", 1, "ann@example.com")
}

test "Syncthing" {
  first = ".sync-conflict-20270102-093000-AAAAAAA"
  second = ".sync-conflict-20270103-093000-BBBBBBB"
  expect traced([:syncthing], "a{first}{second}.c") == ("a.c", 2, "BBBBBBB")
  expect traced([:syncthing], "{first}.profile") == (".profile", 1, "AAAAAAA")
  expect traced([:syncthing], "a.sync-conflict-20170102-093000.c") == ("a.c", 1, none)

  // Without an extension, the tool takes the first mark for one, and puts the second before it.
  expect traced([:syncthing], "Makefile{second}{first}") == ("Makefile", 2, "BBBBBBB")
}

test "an ordinary name is no tool's copy" {
  expect traced(Tool.all, each("a (1).c", "conflicted copy.txt", "sync-conflict-notes.md")) is none
}

test "one tool's pattern doesn't hide the colleague that another's finds" {
  expect traced(Tool.all, "a (conflicted copy Ann 2027-01-02 093000).c") == ("a.c", 1, "Ann")
}
