// Chooses what's set aside, from a survey's findings.
import system
import ./colleagues { Audience }
import ./folders {
  Summaries, Summary, folders_on, is_inside, keeps_nothing, members_of, was_all_seen,
}
import ./survey { ExaminedFamily, Member, Survey }

// `keeper` holds the work of `member`.
pub data SpareCopy { member: read Member, keeper: read Member }

// `copies` and `folders` are all that the survey found in it, however deep, and the folder itself.
pub data WholeFolder { summary: Summary, copies: List<SpareCopy> = [], folders: List<Text> = [] }

// What moves in one step.
pub type Spare = file(SpareCopy) | folder(WholeFolder)

pub fn Spare.path(self) -> Str {
  match self {
    :file(spare) => spare.member.path
    :folder(whole) => whole.summary.path
  }
}

// A folder's ends with a slash.
pub fn Spare.listed_path(self) -> Text {
  if self is :folder(_) { "{@path()}/" } else { @path() }
}

pub fn Spare.file_count(self) -> Int {
  if self is :folder(whole) { whole.copies.size } else { 1 }
}

spec fn is_spare_in(family: ExaminedFamily, spare: SpareCopy) -> Bool {
  family.members.has(spare.member)
    and spare.member.finding is :identical(keeper) | :covered(keeper)
    and family.members.get(keeper) == spare.keeper
}

spec fn is_spare(found: Survey, spare: SpareCopy) -> Bool {
  found.families.any(family => is_spare_in(family, spare))
}

spec fn may_go_whole(found: Survey, audience: Audience, folder: Summary) -> Bool {
  folder.is_duplicate()
    and audience.is_concerned_by(folder.lineage)
    and was_all_seen(folder.path, found.gaps)
    and (every path in found.ignored { not is_inside(path, folder.path) })
    and keeps_nothing(folder.path, members_of(found.families))
}

spec fn may_go(found: Survey, audience: Audience, spare: Spare) -> Bool {
  match spare {
    :file(each) => is_spare(found, each) and audience.is_concerned_by(each.member.lineage)
    :folder(whole) => may_go_whole(found, audience, whole.summary)
      and every each in whole.copies { is_spare(found, each) }
  }
}

spec fn takes(spare: Spare, member: Member) -> Bool {
  match spare {
    :file(each) => each.member == member
    :folder(whole) => is_inside(member.path, whole.summary.path)
  }
}

// Returns what's to go, in byte order of path.
pub fn choose(found: Survey, audience: Audience) -> List<Spare> {
  // **Only what's spare goes.** A file is identical or covered, and is paired with its own keeper.
  // A folder was all seen, and has nothing in it that's kept or ignored.
  claim every spare in result { may_go(found, audience, spare) }

  // **No work goes.** An original, or a copy that needs a person, is never taken along.
  claim every member in members_of(found.families) {
    if member.finding is :original | :needs_attention(_) {
      every spare in result { not takes(spare, member) }
    }
  }

  summaries = folders.summarize(found)
  staying = folders_around(found.ignored)  // Nothing that's unread may move.
  var chosen = List<Spare>(), wholes = Map<Text, WholeFolder>()
  for folder in found.copied_folders {
    summary = whole_folder_around("{folder.path}/", summaries, staying, audience) else continue
    wholes.get_or_insert(summary.path, WholeFolder { summary }).folders.push(folder.path)
  }

  for spare in spare_copies(found) {
    invariant every _, whole in wholes { may_go(found, audience, :folder(whole)) }

    if whole_folder_around(spare.member.path, summaries, staying, audience) is some(summary) {
      wholes.get_or_insert(summary.path, WholeFolder { summary }).copies.push(spare)
    } else if audience.is_concerned_by(spare.member.lineage) {
      chosen.push(:file(spare))
    }
  }

  for _, whole in wholes { chosen.push(:folder(whole)) }
  chosen.sort_by(spare => system.raw_name_bytes(spare.listed_path()))
  chosen
}

fn spare_copies(found: Survey) -> List<SpareCopy> {
  claim every spare in result { is_spare(found, spare) }

  var copies = List<SpareCopy>()
  for family in found.families {
    for member in family.members {
      if member.finding is :identical(keeper) | :covered(keeper) {
        copies.push(SpareCopy { member, keeper: family.members[keeper] })
      }
    }
  }

  copies
}

// The folders that hold any of `paths`, however deep.
fn folders_around(paths: [Text]) -> Set<Text> {
  claim every folder: Text {
    result.has(folder) == paths.any(path => is_inside(path, folder))
  }

  var around = Set<Text>()
  for path in paths { around.extend(folders_on(path)) }
  around
}

// The outermost of the audience's duplicated folders around `path` that hold nothing new, and
// aren't among those `staying`.
fn whole_folder_around(
  path: Str,
  summaries: Summaries,
  staying: Set<Text>,
  audience: Audience,
) -> read Summary? {
  claim if result is some(folder) {
    summaries.by_path.get(folder.path) == folder
      and folder.is_duplicate()
      and folder.is_covered()
      and not staying.has(folder.path)
      and audience.is_concerned_by(folder.lineage)
  }

  for at, byte in path.bytes {
    if byte != '/' or staying.has(path[..at]) { continue }

    folder = summaries.by_path.get(path[..at]) else continue
    if folder.is_duplicate() and folder.is_covered() and audience.is_concerned_by(folder.lineage) {
      return folder
    }
  }

  none
}
