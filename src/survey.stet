// Surveys a shared folder: walks it, groups its files and examines each family.
import cores
import io
import ./contents { Content }
import ./disk { Gap, Stamp }
import ./families { Family, Lineage, Relative }
import ./findings { Finding }
import ./ignoring { IgnoredName }
import ./tools { Naming }
import ./twins
import ./verdicts { has_work_of, may_win }

// `dependents` counts the copies that can be given up because this member is kept.
pub data Member {
  path: Text,
  lineage: Lineage,
  finding: Finding,
  dependents: Int = 0,
  stamp: Stamp? = none,  // none if it wasn't read
}

pub data ExaminedFamily { original: Text, members: List<Member> }
pub data CopiedFolder { path: Text, lineage: Lineage, listing_failure: Text? }

pub data Survey {
  families: List<ExaminedFamily>,
  copied_folders: List<CopiedFolder>,  // the duplicated folders, and every folder inside one
  gaps: List<Gap>,
  ignored: List<Text> = [],  // the files that were left out, unread
}

pub fn run(
  folder: Path,
  naming: Naming,
  skipped: [Text],
  ignored_names: [IgnoredName] = [],
) -> Survey {
  top = io.Folder.open_to_read(folder)
  var listing = disk.list(top, skipped)
  ignored = ignoring.take_ignored(edit listing.files, ignored_names, naming)
  copied = families.copies_among(naming, listing.folders, :folder)
  fingerprints = twins.fingerprints(top, naming, listing, copied)
  copied_folders = with_failures(copied, listing.gaps)

  var grouped = families.group(naming, listing.files, fingerprints)
  accounted = accounted_for(listing, copied_folders, grouped)
  grouped.append(families.of_empty_folders(copied, accounted, fingerprints))
  grouped.sort_by(family => family.original[..])

  var examined = List<ExaminedFamily>(), gaps = listing.gaps
  for (family, unread) in cores.map(grouped, family => examine(top, family)) {
    examined.push(family)
    gaps.extend(unread)
  }

  Survey { families: examined, copied_folders, gaps, ignored }
}

fn with_failures(copied: [Relative], gaps: [Gap]) -> List<CopiedFolder> {
  failures = Map.of(gaps, gap => (gap.path, gap.reason))
  copied.map(folder => CopiedFolder {
    path: folder.path,
    lineage: folder.lineage,
    listing_failure: failures.get(folder.path),
  })
}

// A folder is accounted for if it's there under its own name, or a copy of it has a file or
// couldn't be listed. Returns a path in each such folder.
fn accounted_for(listing: disk.Listing, copied: [CopiedFolder], of_files: [Family]) -> List<Text> {
  unlisted = copied.filter(folder => folder.listing_failure is not none)
  listing.folders.map(path => "{path}/")
    + of_files.map(family => family.original)
    + unlisted.map(folder => "{folder.lineage.original}/")
}

// Also returns the members that couldn't be read.
fn examine(top: io.Folder, family: Family) -> (ExaminedFamily, List<Gap>) {
  (held, stamps) = disk.read_family(top, family.members.map(member => member.path))
  members = assess(family.members, held, stamps)
  (ExaminedFamily { original: family.original, members }, gaps_among(family.members, held))
}

// `held` is what each relative holds.
fn assess(relatives: [Relative], held: [Content], stamps: [Stamp?]) -> List<Member> {
  require relatives.size > 0, held.size == relatives.size, stamps.size == relatives.size
  claim result.size == relatives.size

  // **A finding stays with its file,** and no copy is let off as the original.
  claim every at, member in result {
    member.path == relatives[at].path
      and member.lineage == relatives[at].lineage
      and member.stamp == stamps[at]
      and (member.finding is :original) == (at == 0 and member.lineage.conflicts == 0)
  }

  claim every at, member in result {
    if member.finding is :identical(keeper) | :covered(keeper) {
      result[keeper].finding is :original | :needs_attention(_)
        and has_work_of(held[keeper], held[at])
    }
  }

  // **A keeper's owner is warned** that another copy relies on it.
  claim every member in result {
    if member.finding is :identical(keeper) | :covered(keeper) { result[keeper].dependents > 0 }
  }

  claim every at, member in result {
    if member.finding is :identical(keeper) | :covered(keeper) {
      result[keeper].finding is :original
        or not has_work_of(held[at], held[keeper])
        or may_win(held, relatives.map(relative => relative.lineage.precedence()), keeper, at)
    }
  }

  precedence = relatives.map(relative => relative.lineage.precedence())
  found = findings.examine(held, precedence, has_original: not relatives[0].lineage.is_copy())
  List.filled_by(relatives.size, at => Member {
    path: relatives[at].path,
    lineage: relatives[at].lineage,
    finding: found[at],
    dependents: found.count(other => other == :identical(at) or other == :covered(at)),
    stamp: stamps[at],
  })
}

fn gaps_among(relatives: [Relative], held: [Content]) -> List<Gap> {
  require held.size == relatives.size
  claim every at, content in held {
    if content is :unreadable(_) {
      any gap in result { gap.path == relatives[at].path }
    }
  }

  var gaps = List<Gap>()
  for at, content in held {
    if content is :unreadable(reason) { gaps.push(Gap { path: relatives[at].path, reason }) }
  }

  gaps
}
