# Reviews

## 2027-01-08, of commit 6829aa3
I found two bugs. Nothing that I tried lost a file or made the program panic.

### What I tried
- 4,500 generated folders, against a model of my own: the four tools alone and in pairs, copies of copies, nested duplicated folders, links, pipes, `--ignore`, `--for`, dry runs, setting aside and putting back. The one difference was my generator's mistake.
- 46 ways to spell or link the folder and DIR, and odd command lines, names, line endings and aliases.
- Two commands at once, a kill at each rename, new folder and sync of a small folder, renames that fail as on NFS, and lock files and writers that come and go.
- Unreadable, read-only, sticky and private folders. I ran as root, where it mattered without its right to bypass modes, and never as another user. So who can read what, below, is worked out from modes and groups.
- 60,000 copies in one folder, 10,000 duplicated folders, a family of 30,000, 300 levels, 8 million lines and 4 GB binaries. No command took over 11 s.

### Bug 1: moving a private folder's copy shows it to other people
Group 100 is the whole team, group 1234 is HR, and the umask is 022.

    mkdir -p team/hr
    echo pay | tee team/hr/pay.txt > "team/hr/pay (Ann's conflicted copy 2027-01-02).txt"
    chgrp 100 team; chmod 2775 team
    chgrp 1234 team/hr; chmod 2770 team/hr
    mkdir spare; chgrp 100 spare; chmod 2755 spare
    conflicts team --tool dropbox --set-aside spare

**The right answer:** only HR and whoever ran the command can read the copy, or else it isn't moved. NOTES.md says that "setting aside shows a private folder's copies to nobody new."

**What it did:** it exited with 0 and no warning. spare/hr has mode 2750 and group 100, and the copy has mode 644, so the whole team can read it. It also happens in these ways:
- After a plain `mkdir spare`, spare/hr has mode 750 and the group of whoever ran the command.
- If an access control list opens team/hr to one other user, and gives its group nothing, spare/hr has mode 750 and no list, so the group can read it.
- If team itself has mode 700, and DIR comes from a plain `mkdir`, anyone can read a copy that was at the top of team.
- **Putting back does it too, even with a DIR that the program made.** Leave out the line that makes spare. Set aside, `mv team/hr team/people`, and then `--put-back spare`. It makes team/hr with mode 2750 and group 100, and puts the copy there for the whole team to read, with exit 0.

### Bug 2: text after a Syncthing mark makes up a colleague, and a time there decides what's kept
plan.txt and `plan.sync-conflict-20270102-093000-AAAAAAA.txt` hold "venue". `plan.sync-conflict-20270102-093000-AAAAAAA - Copy.txt` holds "venue" and "band". Run with `--tool syncthing`.

**The right answer:** no list goes to a colleague who doesn't exist. README.md says that `{who}` is a device here, and the owner has called the same result a fault for `….txt.bak`.

**What it did:** it listed the work under "AAAAAAA - Copy". `--for AAAAAAA` printed only `AAAAAAA: 1 copy, 0 need attention`, and exited with 0. An editor's backup, `Makefile.sync-conflict-20270102-093000-AAAAAAA~`, likewise goes to "AAAAAAA~".

Syncthing's old versions have such names too, and are surveyed if a synchronized folder is inside the one that's named. In team/proj/.stversions, put `p.sync-conflict-20270102-093000-AAAAAAA~20270103-101010.txt`, and the same name with `~20270104-101010`. Give both the line "a", one with LF and one with CR LF. The earlier is kept whichever holds which, and `--set-aside` moves the later out of that store. Rule 4 says that no time in a name decides.

### For the owner to decide
I saw each of these. Most are named in README.md or NOTES.md, but each could hurt someone.
1. **Two colleagues can set aside each other's keeper.** Two duplicated folders, whose marks differ only in date, hold the same new file, and one has a .DS_Store. A dry run with `--ignore .DS_Store` chose one folder's file to go, and one without it chose the other folder. If two machines did both before they synchronized, that work would be only in their DIRs. README.md asks the team to ignore the same names, but doesn't say that this is the risk.
2. **A copy that another user owns is set aside while it's open for writing,** with exit 0. The line that was written next went to DIR alone. Nothing says that the check couldn't be made.
3. **Setting aside breaks a duplicated project that still needs attention.** From a duplicated git repository with one new object, it took .git/HEAD and the shared objects. Its owner has to put them back before git can show the work.
4. **"Holds nothing new" doesn't mention ignored files.** With `--ignore '*.db'`, it's said of a folder that has the only clients.db, with exit 0.
5. **A Dropbox copy that was renamed by hand can go unreported.** `p (Ann's conflicted copy 2027-01-02) - Copy.txt` fits no pattern, nor does a mark with a curly apostrophe. `notes (Ann's conflicted copy 2027-01-02) (final).txt` is taken for a copy of notes.txt, so `--ignore notes.txt` hides its work.
6. **A copy whose only edit removed lines is set aside,** so nobody hears of that edit. So is a duplicated folder whose only news is a tree of empty folders.
7. **Setting aside can break a link.** If p.txt is a link to Bo's copy, and Ann's is identical, Bo's goes and p.txt leads nowhere.
8. **A dry run doesn't foresee a sticky folder** with another user's copy, or an immutable file. It exits with 0, and the real run with 3.
9. **Two slips on the command line look like success.** `--for Ann --for Bo` drops Ann, and can exit with 0 while her copy needs attention. `--put-back` with the wrong tool prints `Put back 0 files.` and exits with 0, with the copies still in DIR.
10. **A kill can leave empty folders in DIR that `--put-back` doesn't remove,** so the next `--set-aside` is refused with "DIR isn't empty".

## 2027-01-08, a second review, of commit 1f1bcac
I found four more bugs. The first matters, and the other three take rare input. Nothing that I tried lost a file or made the program panic. The code hasn't changed since the review above, so its bugs are still open.

### What I tried
- Changing DIR, its parent and the shared folder during a survey, two shared folders with one DIR, swapped arguments, Ctrl-C, and output that's closed, full or added to a surveyed file.
- 59,000 generated names with up to five marks, with dots, brackets and apostrophes in the names of both files and colleagues. All were traced rightly unless a colleague's name had an unpaired bracket (bug 2).
- 8,400 names under 14 patterns of my own. With each of 400 random sets of patterns, I surveyed a folder, set its copies aside and got the same paths back.
- Names and options that aren't UTF-8, paths of 6,000 bytes, hard links, file times from 1901 to 2446, a mapped file, a leased file, few file descriptors, odd umasks, and parents that can't be listed.
- 300 diverging copies of an 800,000-line log (12 s), setting aside from 20,000 folders (6 s), and 40 GB files (gap 6).

As before, I ran as root, where it mattered without its right to bypass modes, and never as another user.

### Bug 1: a DIR that becomes unfit during the survey is used anyway
The large files only make each survey last a few seconds. Any large folder does that.

    for t in team hr; do
      mkdir $t
      echo $t | tee $t/$t.txt > "$t/$t (Ann's conflicted copy 2027-01-02).txt"
      truncate -s 1G $t/$t.img "$t/$t (Bo's conflicted copy 2027-01-02).img"
    done
    conflicts hr --tool dropbox --set-aside spare &
    sleep 0.5; conflicts team --tool dropbox --set-aside spare; wait
    conflicts team --tool dropbox --put-back spare

**The right answer:** one of the two is refused with "DIR isn't empty" and exit 2, as it is when they run in turn. README.md says that DIR "has to be empty, or missing".

**What it did:** both exited with 0 and no warning, in three runs of three. `--put-back` then moved **hr's two files into team**, with exit 0, and putting back for hr printed `Put back 0 files.`

The other rules on DIR fail in the same way. Run just `conflicts team --tool dropbox --set-aside spare`, and half a second into it:
- **`ln -s team/public spare`,** where team/public is an empty folder. It moved the copies there, inside the shared folder, printed `Set aside 2 files.` and exited with 0. `--put-back spare` is then refused. README.md says that neither folder may be inside the other.
- **Make spare, with mode 777 and another owner,** as anyone could if it's in /tmp. The copies went into that folder without a warning, even from a shared folder with mode 700. README.md says that a missing DIR is "made open only to you".
- **With par/spare as DIR, `rmdir par`.** It made par again, and exited with 0. The ticket says that a missing parent is refused and nothing is made, and README.md says that changes are confined to the shared folder and DIR.

### Bug 2: more shapes of name are misread than the two that rule 8 allows
`plan (draft.txt` holds "venue". `plan (draft (Bo :)'s conflicted copy 2027-01-02).txt` holds "venue" and "band". Run with `--tool dropbox --for 'Bo :)'`.

**The right answer:** it's Bo's copy of `plan (draft.txt` and needs attention, with exit 1. It's neither of the two shapes in README.md, so rule 8 applies.

**What it did:** it printed `No conflict copy names Bo :). They name draft (Bo :).` and exited with 0. It takes the file for a copy of plan.txt. When I added an unrelated plan.txt with the same two lines, `--set-aside` moved the copy.

These also go to a colleague who doesn't exist:
- `p (Cy :('s conflicted copy 2027-01-01) (Bo :)'s conflicted copy 2027-01-02).txt` goes to `Cy :('s conflicted copy 2027-01-01) (Bo :)`. Nextcloud's and Seafile's marks do the same.
- `Makefile (SFConflict J (SFConflict Cy :( 2027-01-03-09-30-00). Li 2027-01-02-09-30-00)` goes to `Cy :( 2027-01-03-09-30-00). Li`. That's README.md's first shape, but Makefile isn't found as its original either, which README.md doesn't say.

### Bug 3: a Turkish name in capitals is another colleague
p.txt and `p (Işık's conflicted copy 2027-01-02).txt` hold "venue". `p (IŞIK's conflicted copy 2027-01-03).txt` holds "venue" and "band". Run with `--tool dropbox --for Işık`.

**The right answer:** two copies, of which one needs attention, and exit 1. IŞIK is Işık in capitals, and NOTES.md says that colleagues' names are compared without regard to case.

**What it did:** it printed only `Işık: 1 copy, 0 need attention`, and exited with 0. `--alias IŞIK=Işık` gets around it.

### Bug 4: under some umasks, it can't use the folders that it makes
team/d has p.txt and an identical copy, and the umask is 177. Run `--set-aside spare`, with an empty spare, and without root's right to bypass modes.

**The right answer:** the copy is set aside. NOTES.md says of a folder that's made on a file's path that "its owner can always use it".

**What it did:** it said `couldn't set aside d/p (…).txt: access is denied`, and exited with 3. With umask 133 or 117 and a missing DIR, the dry run exits with 0, but the real one exits with 2 and leaves a DIR with mode 600.

### For the owner to decide
I saw each of these, and none is in the list above.
1. **`--put-back` with its two folders swapped takes real work out of the shared folder.** `conflicts spare --tool dropbox --put-back team` moved the copies that needed attention to spare, and exited with 0. A survey of team then found no conflict copies. It will also put one team's DIR back into another team's folder.
2. **Two colleagues can set aside each other's keeper even with the same options.** Two duplicated folders, whose marks differ only in date, hold the same new file. The first also has two spare files, and the second has another new one. A dry run chose the second's copy of the new file to go. With just the two spare files gone, as on a machine that's partway through synchronizing, it chose the first's.
3. **Stand-ins for files that aren't downloaded are compared as if they were the files.** `p.txt.nextcloud` and its conflict copy, each one byte, were called identical, and the copy was set aside with exit 0. I believe that Nextcloud's virtual files look like that on Linux, but had no client to check. If so, nobody has compared the real contents.
4. **The keeper can be one that the copy's colleague can't read.** A copy with mode 755 and an extended attribute was set aside for an original with mode 600 and none.
5. **An ordinary name can fit Dropbox's pattern.** `notes (conflicted copyright claims).txt` was set aside as covered by notes.txt, and `memo (Sony's conflicted copyrights).txt` gave Sony a list.
6. **A survey can be silent for a long time.** Disk images of 40 and 41 GB, which differ in their first byte, took 91 s to be called different. One small copy took 45 s while another program held a write lease on it and didn't let go.
7. **Two more slips look like success.** `--for ''`, as from an unset variable, prints the notice of an unknown name and exits with 0. A survey that's started inside a duplicated folder prints `No conflict copies were found.` and exits with 0, whatever new work is there.
