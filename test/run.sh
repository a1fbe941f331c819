#!/bin/sh
# Tries the built program, $PROGRAM, on what only a real disk has. It runs in an empty folder.
set -e
set -u

# Runs a command, saves what it prints in the files out and err, and checks its exit code.
expect_exit() {
  expected_code=$1
  shift
  code=0
  "$@" > out 2> err || code=$?
  if [ "$code" != "$expected_code" ]; then
    echo "$*: expected exit code $expected_code, but got $code: $(cat err)"
    exit 1
  fi
}

expect_text() {
  grep -qF -- "$2" "$1" || { echo "expected '$2' in $1, but got: $(cat "$1")"; exit 1; }
}

survey() { expect_exit "$1" "$PROGRAM" "$2" --pattern '{name}~{who}' --families; }
snapshot() { find "$1" -printf '%p %s %T@ %C@\n' | sort; }

# Links, pipes and odd names, none of which the survey may change.
mkdir odd outside
printf 'a\nb\n' > odd/plan
printf 'b\n' > odd/plan~Ann
ln odd/plan odd/plan~Bo
mkfifo odd/plan~Cy
printf 'the only one\n' > odd/pointer~Ann
ln -s pointer~Ann odd/pointer
touch outside/secret~Ann
ln -s ../outside odd/escape
ln -s ../outside odd/escape~Ann
touch "odd/$(printf 'bad\377\nname')" "odd/$(printf 'bad\377\nname~Ann')"
cat > expected <<'END'
bad\xff\x0aname
  bad\xff\x0aname~Ann
    identical to bad\xff\x0aname

escape
  escape~Ann
    identical to escape

plan
  plan~Ann
    covered by plan
  plan~Bo
    identical to plan
  plan~Cy
    needs attention: may differ from plan, and they aren't both regular files

pointer
  pointer~Ann
    needs attention: may differ from pointer, and they aren't both regular files
END
snapshot odd > before
survey 1 odd
diff expected out
snapshot odd | cmp before -

# The shared folder itself may be reached through a link.
ln -s odd shortcut
survey 1 shortcut
diff expected out

# A copy that's still being downloaded isn't taken for a covered one.
mkdir busy
printf 'a\nb\n' > busy/plan
exec 3> busy/plan~Ann
printf 'a\n' >&3
survey 3 busy
expect_text err "couldn't read plan~Ann"
exec 3>&-
survey 0 busy

# Paths longer than the kernel takes in one call.
half=$(printf '%0200d/' $(seq 15))
mkdir -p "deep/$half" "lower/$half"
printf 'a\n' > "lower/${half}plan"
printf 'a\nb\n' > "lower/${half}plan~Ann"
mv lower "deep/$half"
survey 1 deep
expect_text out 'and 1 more line'
rm -r deep

expect_exit 2 sh -c '"$PROGRAM" busy --tool dropbox > /dev/full'
expect_text err 'the report is cut short'

expect_exit 0 "$PROGRAM" --help
expect_text out usage
