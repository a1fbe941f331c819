# Reviews

## 2027-01-08, of commit 6829aa3
I found two bugs. Nothing that I tried lost a file or made the program panic.

### What I tried
- 4,500 generated folders, against a model of my own: the four tools alone and in pairs, copies of copies, nested duplicated folders, links, pipes, `--ignore`, `--for`, dry runs, setting aside and putting back. The one difference was my generator's mistake.
- 46 ways to spell or link the folder and DIR, and odd command lines, names, line endings and aliases.
- Two commands at once, a kill at each rename, new folder and sync of a small folder, renames that fail as on NFS, and lock files and writers that come and go.
- Unreadable, read-only, sticky and private folders. I ran as root, where it mattered without its right to bypass modes, and never as another user. So who can read what, below, is worked out from modes and groups.
- 60,000 copies in one folder, 10,000 duplicated folders, a family of 30,000, 300 levels, 8 million lines and 4 GB binaries. No command took over 11 s.

### Bug 1: moving a private folder's copy shows it to other people
Group 100 is the whole team, group 1234 is HR, and the umask is 022.

    mkdir -p team/hr
    echo pay | tee team/hr/pay.txt > "team/hr/pay (Ann's conflicted copy 2027-01-02).txt"
    chgrp 100 team; chmod 2775 team
    chgrp 1234 team/hr; chmod 2770 team/hr
    mkdir spare; chgrp 100 spare; chmod 2755 spare
    conflicts team --tool dropbox --set-aside spare

**The right answer:** only HR and whoever ran the command can read the copy, or else it isn't moved. NOTES.md says that "setting aside shows a private folder's copies to nobody new."

**What it did:** it exited with 0 and no warning. spare/hr has mode 2750 and group 100, and the copy has mode 644, so the whole team can read it. It also happens in these ways:
- After a plain `mkdir spare`, spare/hr has mode 750 and the group of whoever ran the command.
- If an access control list opens team/hr to one other user, and gives its group nothing, spare/hr has mode 750 and no list, so the group can read it.
- If team itself has mode 700, and DIR comes from a plain `mkdir`, anyone can read a copy that was at the top of team.
- **Putting back does it too, even with a DIR that the program made.** Leave out the line that makes spare. Set aside, `mv team/hr team/people`, and then `--put-back spare`. It makes team/hr with mode 2750 and group 100, and puts the copy there for the whole team to read, with exit 0.

### Bug 2: text after a Syncthing mark makes up a colleague, and a time there decides what's kept
plan.txt and `plan.sync-conflict-20270102-093000-AAAAAAA.txt` hold "venue". `plan.sync-conflict-20270102-093000-AAAAAAA - Copy.txt` holds "venue" and "band". Run with `--tool syncthing`.

**The right answer:** no list goes to a colleague who doesn't exist. README.md says that `{who}` is a device here, and the owner has called the same result a fault for `….txt.bak`.

**What it did:** it listed the work under "AAAAAAA - Copy". `--for AAAAAAA` printed only `AAAAAAA: 1 copy, 0 need attention`, and exited with 0. An editor's backup, `Makefile.sync-conflict-20270102-093000-AAAAAAA~`, likewise goes to "AAAAAAA~".

Syncthing's old versions have such names too, and are surveyed if a synchronized folder is inside the one that's named. In team/proj/.stversions, put `p.sync-conflict-20270102-093000-AAAAAAA~20270103-101010.txt`, and the same name with `~20270104-101010`. Give both the line "a", one with LF and one with CR LF. The earlier is kept whichever holds which, and `--set-aside` moves the later out of that store. Rule 4 says that no time in a name decides.

### For the owner to decide
I saw each of these. Most are named in README.md or NOTES.md, but each could hurt someone.
1. **Two colleagues can set aside each other's keeper.** Two duplicated folders, whose marks differ only in date, hold the same new file, and one has a .DS_Store. A dry run with `--ignore .DS_Store` chose one folder's file to go, and one without it chose the other folder. If two machines did both before they synchronized, that work would be only in their DIRs. README.md asks the team to ignore the same names, but doesn't say that this is the risk.
2. **A copy that another user owns is set aside while it's open for writing,** with exit 0. The line that was written next went to DIR alone. Nothing says that the check couldn't be made.
3. **Setting aside breaks a duplicated project that still needs attention.** From a duplicated git repository with one new object, it took .git/HEAD and the shared objects. Its owner has to put them back before git can show the work.
4. **"Holds nothing new" doesn't mention ignored files.** With `--ignore '*.db'`, it's said of a folder that has the only clients.db, with exit 0.
5. **A Dropbox copy that was renamed by hand can go unreported.** `p (Ann's conflicted copy 2027-01-02) - Copy.txt` fits no pattern, nor does a mark with a curly apostrophe. `notes (Ann's conflicted copy 2027-01-02) (final).txt` is taken for a copy of notes.txt, so `--ignore notes.txt` hides its work.
6. **A copy whose only edit removed lines is set aside,** so nobody hears of that edit. So is a duplicated folder whose only news is a tree of empty folders.
7. **Setting aside can break a link.** If p.txt is a link to Bo's copy, and Ann's is identical, Bo's goes and p.txt leads nowhere.
8. **A dry run doesn't foresee a sticky folder** with another user's copy, or an immutable file. It exits with 0, and the real run with 3.
9. **Two slips on the command line look like success.** `--for Ann --for Bo` drops Ann, and can exit with 0 while her copy needs attention. `--put-back` with the wrong tool prints `Put back 0 files.` and exits with 0, with the copies still in DIR.
10. **A kill can leave empty folders in DIR that `--put-back` doesn't remove,** so the next `--set-aside` is refused with "DIR isn't empty".
