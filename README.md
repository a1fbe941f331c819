# conflicts

Surveys a synchronized team folder on Linux. It groups conflict copies with their originals, including copies of copies and whole duplicated folders, and gives each colleague a short list of their copies that hold work found nowhere else. A survey changes nothing. If you ask, it sets the spare copies aside, and puts them back.

Build it with `stet build`, which writes tmp/main, and put that on your PATH as `conflicts`.

    $ mkdir team
    $ printf 'venue\nbudget\n' > team/plan.txt
    $ printf 'venue\nband\n' > "team/plan (Ann's conflicted copy 2027-01-02).txt"
    $ printf 'venue\nband\ncake\n' > "team/plan (Bo's conflicted copy 2027-01-01).txt"
    $ conflicts team --tool dropbox
    Ann: 1 copy, 0 need attention

    Bo: 1 copy, 1 needs attention
      plan (Bo's conflicted copy 2027-01-01).txt
        diverges from plan.txt: 2 new lines, starting at line 2
        also holds the work of 1 other copy
    $ conflicts team --pattern "{name} ({who}'s conflicted copy {date}){ext}" --families
    plan.txt
      plan (Ann's conflicted copy 2027-01-02).txt
        covered by plan (Bo's conflicted copy 2027-01-01).txt
      plan (Bo's conflicted copy 2027-01-01).txt
        needs attention: diverges from plan.txt: 2 new lines, starting at line 2

| Option | What it does |
|-|-|
| `--tool NAME` | Uses the naming patterns of `dropbox`, `nextcloud`, `seafile` or `syncthing`, which are listed below. |
| `--pattern PATTERN` | Uses a pattern of your own. Give at least one tool or pattern, and as many as you like. |
| `--alias DEVICE=NAME` | Gives the copies of a device or an account to a colleague. It can be repeated. |
| `--ignore NAME` | Leaves out files of that name, and their copies. It can be repeated. |
| `--for NAME` | Shows only that colleague's copies, and those that name nobody. |
| `--families` | Shows what became of every copy and duplicated folder, in place of the lists. |
| `--set-aside DIR` | Moves each identical or covered copy to the same path in DIR. |
| `--put-back DIR` | Moves the copies in DIR back. |
| `--dry-run` | Says what either of those would do, and changes nothing. |

The exit code is 0 if no copy needs attention, 1 if some do, 2 if the command was refused or couldn't be run or printed, and 3 if part of the folder couldn't be read or something couldn't be moved. Standard error says which. `--put-back` exits with 0 if all went well, whatever needs attention.

A report describes the files as they were read, so survey again just before you delete anything. A copy whose only edit was to remove lines counts as covered.

## Ignoring junk files
Nothing is ignored unless you ask.

    $ mkdir photos
    $ printf 'view\n' > "photos/Thumbs (Ann's conflicted copy 2027-01-02).db"
    $ conflicts photos --tool dropbox --ignore .DS_Store --ignore Thumbs.db --ignore '~$*'
    No conflict copies were found.

NAME is compared with the whole of a file's own name, at any depth, once every conflict's mark is taken out. `*` stands for any run of characters, or none, a leading dot included. Everything else stands for itself, and case matters. Links and other things that aren't folders match as files do, but a folder's name never matches. A NAME can't be empty or have a slash.

An ignored file isn't read, reported, counted or set aside, whatever it holds. So a duplicated folder that "holds nothing new" may still have ignored files, which you'd lose by deleting it. `--set-aside` leaves such a folder, less what's spare in it. `--put-back` accepts the option, and it makes no difference there.

Have the whole team ignore the same names. Of two duplicated folders whose marks differ only in time, the one that's kept depends on the files that aren't ignored.

## Setting copies aside
**The synchronizing tool will remove what's set aside from everyone's machine.** The only copies left may be those in your DIR, so keep it until the team is content.

    $ conflicts team --tool dropbox --set-aside spare
      plan (Ann's conflicted copy 2027-01-02).txt
        covered by plan (Bo's conflicted copy 2027-01-01).txt
    Set aside 1 file.
    Some copies still need attention.
    $ conflicts team --tool dropbox --put-back spare
      plan (Ann's conflicted copy 2027-01-02).txt
    Put back 1 file.

DIR has to be on the same file system as the shared folder, and neither may be inside the other. For `--set-aside` it has to be empty, or missing, and then it's made open only to you. Its parent has to exist. A duplicated folder that holds nothing new goes whole, unless it has an ignored file. With `--for`, only what's that colleague's or names nobody goes, but a whole folder takes everyone's copies along.

Give `--put-back` the same tools and patterns. It makes or merges folders as needed, leaves other files in DIR, and removes the folders there that it empties. It doesn't take `--for`, and neither command takes `--families`.

Each move is a rename that replaces nothing, and links move as links. Whatever can't move stays and is named on standard error, and the rest still move. If a command is killed, each file is in the shared folder or in DIR, and `--put-back` brings back those in DIR. After a power cut, or a kill on a disk such as NFS, a file may be in both. A dry run foresees taken names, links, mounts in the path and folders that you can't write to, but not a full or failing disk. It judges whether a missing DIR can be made by its parent's mode, and can't see an access control list there.

A copy stays if it, or the member that holds its work, has changed or gone since it was read, or is open for writing. A folder stays whole if that's true of any copy in it, or if something has arrived in it. That's checked just before each move, and again just after, when it's moved straight back.

**The instant that can't be guarded** is between the first check and the rename, since Linux can't do both in one step. The second check catches a change in that instant, unless the program is killed first or the change keeps the copy's size and modification time. Such a change is in DIR, and isn't lost. After that nothing is watched, so if a colleague then removes lines from the member that stayed, only DIR has them. Linux only says that a file is open for writing on a local disk, to its owner or root.

Some disks, such as NFS, can't rename without replacing. There a move is a hard link and then a removal, and a save in between those can be lost. If the disk has no hard links either, a file that arrives just before a rename can be replaced.

## Patterns
A pattern is fixed text with placeholders. `{name}` is the original's name, less its extension if the pattern ends with `{ext}`. `{who}` is the colleague, `{date}` is like 2027-01-02, `{number}` is digits, and `{any}` is anything or nothing. All that those last three match is taken for a time. These patterns are built in:

| Tool | With a colleague | Without one |
|-|-|-|
| `dropbox` | `{name} ({who}'s conflicted copy{any}){ext}` | `{name} (conflicted copy{any}){ext}` |
| `nextcloud` | `{name} (conflicted copy {who} {date} {number}){ext}` | `{name} (conflicted copy {date} {number}){ext}` |
| `seafile` | `{name} (SFConflict {who} {date}-{number}-{number}-{number}){ext}` | `{name} (SFConflict {date}-{number}-{number}-{number}){ext}` |
| `syncthing` | `{name}.sync-conflict-{number}-{number}-{who}{ext}` | `{name}.sync-conflict-{number}-{number}{ext}`, or with a `-` before `{ext}` |

In the built-in Syncthing pattern, `{who}` is a device, and never has a dot. With that tool, a file named `.syncthing.*.tmp` or `~syncthing~*.tmp` is a download in progress, and has no mark of its own.

Two shapes of name are misread, both with a colleague whose name has a bracket with no partner, such as `Bo :)`. If their mark lands at the dot inside a mark by `j.smith`, the colleague is read as `j (Bo :)`. If it's a Dropbox mark before an extension with a bracket, such as `.2 (old).bak`, the original isn't found. Either way the copy is still listed.

**A name that no pattern fits isn't reported,** such as Dropbox's "Case Conflict", or a mark in another language. The built-in patterns haven't been checked against a real team's folder, so look at the names in yours, and add a `--pattern` beside `--tool` for any that they miss:

    $ mkdir office
    $ printf 'soup\n' > office/menu.txt
    $ printf 'soup\npie\n' > "office/menu (Case Conflict).txt"
    $ conflicts office --tool dropbox
    No conflict copies were found.
    $ conflicts office --tool dropbox --pattern '{name} (Case Conflict{any}){ext}'
    (no colleague named): 1 copy, 1 needs attention
      menu (Case Conflict).txt
        has all of menu.txt, and 1 more line

## What's proved
These rules are about the files that a survey found and didn't ignore, as they were when it read them. Reading the disk, working out a name's original and colleague, and printing the report are only tested.

In a family, which is an original and its copies:
- A copy is called covered only if it's text, and all its lines appear in order in one text that's kept. Line endings don't count.
- A copy is called identical only to a kept member with the same contents. For a binary file, or a family whose members are all alike, that means the same SHA-256.
- Each different version of a binary file is kept, and so is anything that couldn't be read. Every kept copy needs attention.
- The family keeps at least one member, and always its original.
- No copy needs attention if another kept member is identical to it or covers it.
- Between two copies that hold the same work, the choice goes by the conflict marks in their names, less the times, and then by their bytes. Taking the times out of a mark is only tested, and so is the choice if the copies still tie. A time that's read as part of a colleague's name isn't taken out.

In the lists:
- `--ignore` leaves out just the files that match. Whether a file matches is only tested.
- Each copy is grouped with all the other copies of its original, and with no other file's.
- A colleague has one list. It has each copy of theirs that needs attention, and each duplicated folder of theirs that couldn't be listed or holds something from another list. It has nothing else, and nothing twice. Telling which spellings and devices are one colleague's is only tested.
- `--for Ann` never hides a copy whose latest mark names nobody, or names Ann in just that spelling. Bo's conflict copy of her copy counts as his. That it leaves out other colleagues' copies is only tested.
- Nothing is dropped when a list is shortened. A folder's entry stands for its files only if none of it was found unreadable, and they all lack an original and have no conflict of their own.
- A duplicated folder is said to hold nothing new just when none of it was found unreadable and each file in it is identical to or covered by another. Its counts are exact. Both leave out ignored files, whatever those hold.
- The survey ends as all clear just when nothing was found unreadable and no copy needs attention. With `--for`, only that colleague's copies count, along with those that name nobody and all that's in the duplicated folders of either.

In setting aside and putting back:
- A file is chosen to go only if the survey found it identical or covered. A duplicated folder is chosen only if nothing in it is kept, is ignored or was found unreadable. No original, and no copy that needs attention, is chosen or is inside a folder that is. That all the spare copies are chosen is only tested.
- Nothing is set aside until it has passed the check for changes, and a move only succeeds if the check passes again afterward. What that check notices is only tested, and so are the move itself and what `--put-back` brings back.
- A plain survey or a dry run changes nothing.
- The program's only changes are to make folders, remove empty ones, and rename without replacing. So it never deletes or writes a file. On a disk such as NFS the rename itself can lose a save, as "Setting copies aside" explains.

As the program runs, Stet confines all its reading and changes to the shared folder and DIR. Of a missing DIR's parent, it sees only such details as the file system and mode.

## What's only tested
The proofs begin after the disk and the names have been read, and stop before the report is printed. These are only tested:
- Walking and reading the disk, noticing what's unreadable, changes or moves meanwhile, telling text from binary, and holding identical texts only once.
- Finding a name's original, colleague and times, telling a download from a copy, and putting the original at the head of its family. The built-in patterns are tried on generated copies of copies and duplicated folders, but not against the tools themselves. Patterns of your own are tried in eight shapes.
- Which files a NAME matches, and that `--ignore` hides no work in any other. On generated folders, a survey that ignores files is compared with one after they've been deleted.
- That one copy of a missing folder is kept even if none has a file. The report counts it as a kept file of its own.
- Passing each step's results to the next, giving a folder of new files just one entry, the report's words and the exit code. On generated folders, both views are compared with a plain model, with `--for`, `--ignore`, an alias, copies that name nobody and parts that can't be read.
- That a file's own times make no difference, and that other times in the names change nothing in a report but those names (see NOTES.md on twins).
- That putting back undoes setting aside, what both print, and that a dry run prints the same. On generated folders, they're compared with the same model. Refusing an unfit DIR is tried on examples.
- That no file is lost to a kill, a power cut, a failing disk, a colleague's save or a second command. Those are tried at each file operation of a small folder, on a simulated disk.

## Size
On four cores, 300,000 small files take about 4 s and 255 MB, and two 5 GB binaries take 19 s and 13 MB. If any member of a family differs, each different text in it is held in memory once, along with 16 bytes for each line. So three 200 MB versions of a log take 5 s and 1.2 GB. Identical copies add almost nothing: a 42 MB log of 800,000 lines, 30 identical copies and one that differs take 3 s and 114 MB, which is the memory that the original and the differing copy take alone. If memory runs out, there's no report. Each copy is compared with each kept one, so a single family of 3,000 diverging copies takes 30 s. `--ignore` adds a second or two for 300,000 files.

Setting aside 150,000 of those 300,000 files takes about 18 s, survey included, and putting them back 6 s. That's with 3,000 folders to make, each of which waits for the disk.
