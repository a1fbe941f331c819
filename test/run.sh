#!/bin/sh
# Tries the built program, $PROGRAM, on what only a real disk has. It runs in an empty folder.
set -e
set -u

# Runs a command, saves what it prints in the files out and err, and checks its exit code.
expect_exit() {
  expected_code=$1
  shift
  code=0
  "$@" > out 2> err || code=$?
  if [ "$code" != "$expected_code" ]; then
    echo "$*: expected exit code $expected_code, but got $code: $(cat err)"
    exit 1
  fi
}

expect_text() {
  grep -qF -- "$2" "$1" || { echo "expected '$2' in $1, but got: $(cat "$1")"; exit 1; }
}

survey() { expect_exit "$1" "$PROGRAM" "$2" --pattern '{name}~{who}' --families; }
snapshot() { find "$1" -printf '%p %s %T@ %C@\n' | sort; }

# Links, pipes and odd names, none of which the survey may change.
mkdir odd outside
printf 'a\nb\n' > odd/plan
printf 'b\n' > odd/plan~Ann
ln odd/plan odd/plan~Bo
mkfifo odd/plan~Cy
printf 'the only one\n' > odd/pointer~Ann
ln -s pointer~Ann odd/pointer
touch outside/secret~Ann
ln -s ../outside odd/escape
ln -s ../outside odd/escape~Ann
touch "odd/$(printf 'bad\377\nname')" "odd/$(printf 'bad\377\nname~Ann')"
cat > expected <<'END'
bad\xff\x0aname
  bad\xff\x0aname~Ann
    identical to bad\xff\x0aname

escape
  escape~Ann
    identical to escape

plan
  plan~Ann
    covered by plan
  plan~Bo
    identical to plan
  plan~Cy
    needs attention: may differ from plan, and they aren't both regular files

pointer
  pointer~Ann
    needs attention: may differ from pointer, and they aren't both regular files
END
snapshot odd > before
survey 1 odd
diff expected out
snapshot odd | cmp before -

# Any of those can be ignored.
expect_exit 0 "$PROGRAM" --ignore 'p*' --ignore escape --ignore "$(printf 'bad\377*')" odd \
  --pattern '{name}~{who}'
expect_text out 'No conflict copies were found.'

# Setting aside moves links as links, and putting back restores every detail.
move() { code=$1; shift; expect_exit "$code" "$PROGRAM" --pattern '{name}~{who}' "$@"; }
details() { find "$1" -type d -printf '%p %m\n' -o -printf '%p %m %i %s %T@ %l\n' | sort; }
cp -a odd mixed
cp mixed/plan mixed/plan~Di  # Its keeper is a hard link of plan~Bo, which moves first.
mkdir -p mixed/d mixed/d~Ann/empty
chmod 750 mixed/d~Ann
chmod 604 mixed/plan~Ann
touch -d 2001-02-03 mixed/plan~Ann
mkdir new
details mixed > before
snapshot mixed > untouched
move 1 mixed --set-aside new/spare --dry-run
sed 's/^Would set/Set/' out > rehearsed
snapshot mixed | cmp untouched -
[ ! -e new/spare ]
[ ! -s err ]

move 1 mixed --set-aside new/spare
diff rehearsed out
[ ! -s err ]
expect_text out 'Set aside 5 files.'
[ "$(stat -c %a new/spare)" = 700 ]
[ -L new/spare/escape~Ann ]
[ -d new/spare/d~Ann/empty ]
move 0 mixed --put-back new/spare
expect_text out 'Put back 5 files.'
details mixed | cmp before -
rmdir new/spare

# DIR is refused by where it leads. /dev has a file system of its own.
ln -s mixed/d inside
ln -s mixed/missing dangling
mkdir vacant
ln -s ../vacant mixed/out
details mixed > before
for dir in inside inside/new/spare inside/.. dangling mixed/out missing/../mixed/spare \
    mixed/out/spare missing/spare /dev/shm/missing /dev/shm/missing/spare; do
  move 2 mixed --set-aside "$dir"
  move 2 mixed --set-aside "$dir" --dry-run
  move 2 mixed --put-back "$dir"
done
details mixed | cmp before -
[ ! -e missing ]

# The shared folder itself may be reached through a link.
ln -s odd shortcut
survey 1 shortcut
diff expected out

# A copy that's still being downloaded isn't taken for a covered one.
mkdir busy
printf 'a\nb\n' > busy/plan
exec 3> busy/plan~Ann
printf 'a\n' >&3
survey 3 busy
expect_text err "couldn't read plan~Ann"
move 3 busy --set-aside spare
expect_text out 'Set aside 0 files.'
exec 3>&-
survey 0 busy

# Paths longer than the kernel takes in one call.
half=$(printf '%0200d/' $(seq 15))
mkdir -p "deep/$half" "lower/$half"
printf 'a\n' > "lower/${half}plan"
printf 'a\nb\n' > "lower/${half}plan~Ann"
printf 'a\n' > "lower/${half}plan~Bo"
mv lower "deep/$half"
survey 1 deep
expect_text out 'and 1 more line'
move 1 deep --set-aside spare --dry-run
expect_text out 'Would set aside 1 file.'
move 1 deep --set-aside spare
expect_text out 'Set aside 1 file.'
move 0 deep --put-back spare
expect_text out 'Put back 1 file.'
rmdir spare
rm -r deep

expect_exit 2 sh -c '"$PROGRAM" busy --tool dropbox > /dev/full'
expect_text err 'the report is cut short'

expect_exit 0 "$PROGRAM" --help
expect_text out usage
