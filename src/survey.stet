// Surveys a shared folder: walks it, groups its files and examines each family.
import cores
import io
import ./disk { Gap }
import ./families { Family, Lineage }
import ./findings { Finding }
import ./patterns { Pattern }

// `dependents` counts the copies that can be given up because this member is kept.
pub data Member { path: Text, lineage: Lineage, finding: Finding, dependents: Int = 0 }

pub data ExaminedFamily { original: Text, members: List<Member> }
pub data CopiedFolder { path: Text, lineage: Lineage, listing_failure: Text? }

pub data Survey {
  families: List<ExaminedFamily>,
  copied_folders: List<CopiedFolder>,  // the duplicated folders, and every folder inside one
  gaps: List<Gap>,
}

pub fn run(folder: Path, naming: [Pattern], skipped: [Text]) -> Survey {
  top = io.Folder.open_to_read(folder)
  listing = disk.list(top, skipped)
  grouped = families.group(naming, listing.files)

  var examined = List<ExaminedFamily>(), gaps = listing.gaps
  for (family, unread) in cores.map(grouped, family => examine(top, family)) {
    examined.push(family)
    gaps.extend(unread)
  }

  Survey { families: examined, copied_folders: copied_folders(naming, listing), gaps }
}

fn copied_folders(naming: [Pattern], listing: disk.Listing) -> List<CopiedFolder> {
  failures = Map.of(listing.gaps, gap => (gap.path, gap.reason))
  families.copies_among(naming, listing.folders).map(folder => CopiedFolder {
    path: folder.path,
    lineage: folder.lineage,
    listing_failure: failures.get(folder.path),
  })
}

// Also returns the members that couldn't be read.
fn examine(top: io.Folder, family: Family) -> (ExaminedFamily, List<Gap>) {
  contents = disk.read_family(top, family.members.map(member => member.path))
  precedence = family.members.map(member => member.lineage.precedence())
  found =
    findings.examine(contents, precedence, has_original: not family.members[0].lineage.is_copy())

  var members = List<Member>(), unread = List<Gap>()
  for at, member in family.members {
    dependents = found.count(other => other == :identical(at) or other == :covered(at))
    members.push(Member {
      path: member.path,
      lineage: member.lineage,
      finding: found[at],
      dependents,
    })

    if contents[at] is :unreadable(reason) { unread.push(Gap { path: member.path, reason }) }
  }

  (ExaminedFamily { original: family.original, members }, unread)
}
