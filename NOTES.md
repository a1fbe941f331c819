# Notes

## Open questions
- **May ignored files go along with a whole folder?** An ignored file isn't read, and rule 10 says that nothing unread moves. Taken as no, so `--set-aside` leaves a duplicated folder that has one, less what's spare in it, and that isn't a failure. If they could go, such a folder would go whole, but too wide a NAME would take real work out of the shared folder.

## Rules that always hold
1. My text copy is called covered only if all its lines appear, in order, in one copy that's being kept.
2. A binary file that differs from every kept copy always goes to a person. So does anything that couldn't be read. The exception is a file that `--ignore` matches.
3. Every family, of files or of folders, keeps at least one member.
4. Clock times never decide which member is kept, whether they're on a file or in its name. Nor does any digit that `{date}`, `{number}` or `{any}` matches, apart from the lot between true twins.
5. Every copy that needs attention is on one colleague's list, and I'm not asked about a copy whose work is all in another kept one.
6. A duplicated folder is called covered only if everything in it was seen, and none of it needs attention. I'm not told that I'm all clear while a folder of mine holds anyone's copy that does.
7. A plain survey or a dry run changes nothing.
8. With `--tool`, any chain of that tool's marks, named or nameless, leads back to its original and to the colleague of its latest mark. The exceptions are two shapes of name with an unpaired bracket in a colleague's name, which README.md gives.
9. Saving memory changes no verdict, and a file that changes while its family is read goes to a person.
10. Setting aside never takes work out of our folder. For each file that moves, a member that stays is identical to it or covers it, and nothing that's kept or unread moves.
11. Neither command deletes or replaces a file, even if it's killed midway.
12. Putting back undoes setting aside: the same files and folders, and each file with its bytes, permissions and modification time.
13. `--ignore` never hides work in a file that it doesn't match.
14. The program reads only what its command line names, and the metadata of a missing DIR's parent.

## Other rules
- Work "found nowhere else" is found nowhere else in its family. A copy whose work was pasted into an unrelated file still needs attention.
- The original is always kept. If a copy has all its lines and more, that copy's colleague is told so.
- Text is UTF-8 with no ASCII control characters but tab, LF, CR and form feed. Anything else, including UTF-16 and Latin-1, is binary. The name plays no part, so a PDF that's all ASCII is text.
- Line endings don't count. LF, CR LF, a missing last newline and a byte-order mark make no difference to "covered". Every other byte does.
- Duplicated folders are judged file by file. So if Bo's folder has all of Ann's and more, Ann is still asked about the new files that they share, and Bo about the rest.
- True twins are two files, or two whole folders, that are alike in everything but the times in their names. The one to keep is chosen by a lot, drawn by digests of their names. It favors neither the older nor the newer, and the report is the same either way but for those times.
- A copy belongs to the colleague of the latest conflict in its own name, or, if its name has none, in that of the nearest duplicated folder around it. "Latest" goes by position in the name, and never by date. It's the last mark, or the first if marks go before the name, except that a tool such as Syncthing takes its own mark for an extension if the name has no other, and puts the next before it.
- If a name fits a pattern in several ways, the extension is as short as it can be, and then `{name}` is as long. `{who}` then stops before its first digit, or else as soon after it as it can. So `{who} {any}` splits `Ann Li 2 Jan` rightly, but not `Ann Jan 2` or `Ann Mac2 2 Jan`, which need fixed text that sets the time apart.
- Colleagues' names are compared without regard to case or how accents are encoded. File names and patterns are compared exactly.
- An alias of an alias is followed to its end, whatever order they're given in.
- Of copies that hold the same work, the one with the fewest conflicts in its path is kept, then the first by colleague's name, then the first by its marks without their times, and then the first by its bytes. If the copies are in two folders whose marks differ only in time, the folder with more in it wins, and then a digest of their contents decides. Every machine that has the same files, patterns and `--ignore` makes the same choice. Ignored files play no part in it.
- All that `{date}`, `{number}` and `{any}` match is taken for a time, even a counter such as the last number in `2027-01-02 1`.
- A family without an original still needs a person, even if its only copy is an empty file or folder. A lone copy isn't reported as unreadable, since there's nothing to compare it with.
- A duplicated folder that holds something from another list takes an entry on its own colleague's list, and counts there as one more copy.
- A folder of several files that all lack originals takes one entry on its colleague's list.
- An empty file is text with no lines, so any kept text covers it. An empty folder holds no work, so a new one inside a duplicated folder isn't reported.
- Only contents are compared, and not permissions, owners or extended attributes.
- A symbolic link inside the folder is never followed, and is identical only to a link with the same target. A pipe, a socket or a device is never opened, and is identical to nothing.
- A file counts as unreadable if it changes while its family is read, or if a program has it open for writing. Linux reveals the latter only on a local disk, to the file's owner or root. For the instant of that check, another program's non-blocking open of the file for writing is told to try again.
- The folder is walked twice, and all that either walk finds is surveyed. So something that moves during the survey may be reported under both its names.
- A folder counts as unreadable if a walk can't finish it. That happens when it moves just as it's opened, or when a folder changes while the walk is more than about 64 levels below it.
- `--tool` leaves out that tool's store of old files at the top of the folder, which is .dropbox.cache or .stversions.
- With `--tool syncthing`, a file whose name begins with `.syncthing.` or `~syncthing~` and ends with `.tmp` is a download in progress. It has no mark of its own under any pattern, at any depth, but inside a duplicated folder it's surveyed like any other file. A folder with such a name keeps its marks.
- The device in the built-in Syncthing pattern never has a dot, and a mark with an empty device names nobody. Under any other pattern a colleague may, as in j.smith.
- A name that's nothing but a conflict's mark isn't a copy, and only a NAME that's all stars ignores it. A download in progress has no mark, so NAME is compared with all of its name.
- A duplicated folder is judged without its ignored files, so it can hold nothing new whatever is in them. If it has no other files, it's reported as an empty one is.
- In a report, a name's control characters and invalid bytes are written as `\xNN`, and a backslash as `\\`.
- A spare copy that stays because it or its keeper has changed is a failure like any other: it's named on standard error, and the exit code is 3. A change of permissions or owner counts as a change.
- What's set aside is checked again in DIR, and goes straight back if it or its keeper has just changed. If it can't go back, it stays in DIR, and standard error says so.
- An empty duplicated folder holds no work, so it goes even if its original has gone since the survey.
- Entries are in the order of their paths' raw bytes, and a folder's path ends with its slash, as in the lists. A blank line follows the notice of an unknown name, as in a survey.
- DIR is refused if its parent is missing, or if it isn't a folder, can't be made, is a link that leads nowhere, is reached through a link in the shared folder, or is on another mount of the same file system.
- The shared folder is refused if it's reached through a link that's inside itself or inside DIR. The runtime's limits do that, as they do for a DIR that's reached through a link in the shared folder, and add a line of their own to standard error.
- A folder that's made on a file's path gets the permissions of the folder that the file came from, less the umask, and its owner can always use it. So setting aside shows a private folder's copies to nobody new.
- `--put-back` leaves out the tool's store of old files at the top of DIR, as a survey does. It leaves what it can't list in DIR, and the exit code is then 3.
- If a file or a link has taken a duplicated folder's name, all of that folder stays in DIR, and just the folder is named.
- If the report can't be printed, the exit code is 2, though the moves have been made.
