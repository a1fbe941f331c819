#!/bin/sh
# Runs the built program, $PROGRAM, on a large duplicated folder, long texts and large binaries.
set -e
set -u

original=team/work
copy="team/work (Ann's conflicted copy 2027-01-02)"
for folder in "$original" "$copy"; do
  mkdir -p "$folder/notes"
  seq 20000 | split --lines 1 --suffix-length 4 - "$folder/notes/"
  truncate --size 256M "$folder/film.mov"
done

# The binaries differ only in their last byte.
printf a >> "$original/film.mov"
printf b >> "$copy/film.mov"

seq 2000000 > "$original/covered.log"
seq 1 2 2000000 > "$copy/covered.log"
seq 2000000 > "$original/edited.log"
seq 2 2000001 > "$copy/edited.log"

cat > expected <<'END'
Ann: 20,003 copies, 2 need attention
  work (Ann's conflicted copy 2027-01-02)/edited.log
    diverges from work/edited.log: 1 new line, starting at line 2000000
  work (Ann's conflicted copy 2027-01-02)/film.mov
    differs from work/film.mov, and they aren't both text
END

code=0
"$PROGRAM" team --tool dropbox > out || code=$?
diff expected out
[ "$code" = 1 ]
