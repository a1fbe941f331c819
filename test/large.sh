#!/bin/sh
# Runs the built program, $PROGRAM, on a large duplicated folder, long texts and large binaries.
set -e
set -u

original=team/work
copy="team/work (Ann's conflicted copy 2027-01-02)"
for folder in "$original" "$copy"; do
  mkdir -p "$folder/notes"
  seq 20000 | split --lines 1 --suffix-length 4 - "$folder/notes/"
  truncate --size 256M "$folder/film.mov"
done

# The binaries differ only in their last byte.
printf a >> "$original/film.mov"
printf b >> "$copy/film.mov"

seq 2000000 > "$original/covered.log"
seq 1 2 2000000 > "$copy/covered.log"
seq 2000000 > "$original/edited.log"
seq 2 2000001 > "$copy/edited.log"

cat > expected <<'END'
Ann: 20,003 copies, 2 need attention
  work (Ann's conflicted copy 2027-01-02)/edited.log
    diverges from work/edited.log: 1 new line, starting at line 2000000
  work (Ann's conflicted copy 2027-01-02)/film.mov
    differs from work/film.mov, and they aren't both text
END

code=0
"$PROGRAM" team --tool dropbox > out || code=$?
diff expected out
[ "$code" = 1 ]

"$PROGRAM" team --tool dropbox --ignore '*.mov' --ignore edited.log > out
grep -qx 'Ann: 20,001 copies, 0 need attention' out

# The notes go one by one, since their folder stays, and a second copy of them goes whole.
mkdir "team/work (Bo's conflicted copy 2027-01-02)"
cp -r "$original/notes" "team/work (Bo's conflicted copy 2027-01-02)"
details() { find team -type d -print -o -printf '%p %m %i %s %T@\n' | sort; }
details > before

code=0
"$PROGRAM" team --tool dropbox --set-aside spare > out || code=$?
[ "$code" = 1 ]
grep -qx 'Set aside 40,001 files.' out
grep -qx '    holds nothing new: 20000 identical, 0 covered, 0 kept' out

"$PROGRAM" team --tool dropbox --put-back spare > out
grep -qx 'Put back 40,001 files.' out
details | cmp before -
rmdir spare
