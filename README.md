# conflicts

Surveys a synchronized team folder on Linux. It groups conflict copies with their originals, including copies of copies and whole duplicated folders, and gives each colleague a short list of their copies that hold work found nowhere else. It changes nothing.

Build it with `stet build`, which writes tmp/main, and put that on your PATH as `conflicts`.

    $ mkdir team
    $ printf 'venue\nbudget\n' > team/plan.txt
    $ printf 'venue\nband\n' > "team/plan (Ann's conflicted copy 2027-01-02).txt"
    $ printf 'venue\nband\ncake\n' > "team/plan (Bo's conflicted copy 2027-01-01).txt"
    $ conflicts team --tool dropbox
    Ann: 1 copy, 0 need attention

    Bo: 1 copy, 1 needs attention
      plan (Bo's conflicted copy 2027-01-01).txt
        diverges from plan.txt: 2 new lines, starting at line 2
        also holds the work of 1 other copy
    $ conflicts team --pattern "{name} ({who}'s conflicted copy {date}){ext}" --families
    plan.txt
      plan (Ann's conflicted copy 2027-01-02).txt
        covered by plan (Bo's conflicted copy 2027-01-01).txt
      plan (Bo's conflicted copy 2027-01-01).txt
        needs attention: diverges from plan.txt: 2 new lines, starting at line 2

| Option | What it does |
|-|-|
| `--tool NAME` | Uses the English naming patterns of `dropbox`, `nextcloud`, `seafile` or `syncthing`. |
| `--pattern PATTERN` | Uses a pattern of your own. Give at least one tool or pattern, and as many as you like. |
| `--alias DEVICE=NAME` | Gives the copies of a device or an account to a colleague. It can be repeated. |
| `--for NAME` | Shows only that colleague's copies, and those that name nobody. |
| `--families` | Shows what became of every copy and duplicated folder, in place of the lists. |

A pattern is fixed text with placeholders. `{name}` is the original's name, less its extension if the pattern ends with `{ext}`. `{who}` is the colleague, `{date}` is like 2027-01-02, `{number}` is digits, and `{any}` is anything or nothing.

The exit code is 0 if no copy needs attention, 1 if some do, 2 if the survey couldn't be run or printed, and 3 if part of the folder couldn't be read. Standard error says which part.

A report describes the files as they were read, so survey again just before you delete anything. A copy whose only edit was to remove lines counts as covered.

## What's proved
For any contents that were read from a family:
- A copy is called covered only if it's text, and all its lines appear in order in one text that's kept.
- A copy is called identical only to a kept member with the same contents. For a binary file, or a family whose members are all alike, that means the same SHA-256.
- Each different version of a binary file is kept, and so is anything that couldn't be read. Every kept copy needs attention.
- The family keeps at least one member, and always its original.
- No copy needs attention if another kept member is identical to it or covers it.

The compiler also checks that the program can only read files, and the runtime confines it to those on its command line.

## What's only tested
Matching names, grouping families, walking and reading the disk, telling text from binary, noticing a file that changes meanwhile, summing up duplicated folders, and sharing out and printing the lists. So is the rule that clock times never decide what's kept. The built-in patterns are tested on sample names, and not against the tools themselves.

## Size
On four cores, 300,000 small files take about 4 s and 215 MB, and two 5 GB binaries take 19 s and 13 MB. Texts that differ are held in memory, so three 200 MB versions of a log take 5 s and 1.2 GB. Each copy is compared with each kept one, so a single family of 3,000 diverging copies takes 30 s.
