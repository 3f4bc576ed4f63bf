#!/bin/sh
# Tests the output and exit codes of the built program, $PROGRAM. It runs in an empty folder.
set -eu

# Runs a command, saves what it prints in the files out and err, and checks its exit code.
expect_exit() {
  expected_code=$1
  shift
  code=0
  "$@" > out 2> err || code=$?
  if [ "$code" != "$expected_code" ]; then
    echo "$*: expected exit code $expected_code, but got $code: $(cat err)"
    exit 1
  fi
}

expect_text() {
  grep -qF -- "$2" "$1" || { echo "expected '$2' in $1, but got: $(cat "$1")"; exit 1; }
}

printf 'v 0 0 0\nv 4 0 0\nv 0 4 0\nv 0 0 4\nf 1 3 2\nf 1 2 4\nf 1 4 3\nf 2 3 4\n' > tent.obj
expect_exit 0 "$PROGRAM" tent.obj -o once.stl
expect_text out 'Solid: 1,330 cells'

# A blocky mesh is already one solid, so a second run changes nothing.
expect_exit 0 "$PROGRAM" once.stl -o twice.stl
cmp once.stl twice.stl

ln -s tent.obj link.stl
expect_exit 2 "$PROGRAM" tent.obj -o link.stl
expect_text err 'one of the inputs'

# A piece's file may be in any folder, and a link is followed, but never to an input or to another
# piece's file.
printf 'v 0 0 6\nv 2 0 6\nv 0 2 6\nv 0 0 8\nf 1 3 2\nf 1 2 4\nf 1 4 3\nf 2 3 4\n' > flag.obj
expect_exit 0 "$PROGRAM" flag.obj -o flag.stl
mkdir work prints
ln -s ../work/linked.stl prints/camp-2.stl
(cd work && expect_exit 0 "$PROGRAM" ../tent.obj ../flag.obj -o ../prints/camp.stl --split)
cmp prints/camp.stl once.stl
cmp work/linked.stl flag.stl

ln -s flag.obj camp-2.stl
expect_exit 2 "$PROGRAM" tent.obj flag.obj -o camp.stl --split
expect_text err 'one of the inputs'
test ! -e camp.stl

ln -s to.stl to-2.stl
ln -s from-2.stl from.stl
for name in to.stl from.stl; do
  expect_exit 3 "$PROGRAM" tent.obj flag.obj -o $name --split
  expect_text err "leads to another piece's file"
  cmp $name once.stl
done

# The rest of a name is kept as it is, even if it isn't UTF-8.
name=$(printf 'b\344r')
expect_exit 0 "$PROGRAM" tent.obj flag.obj -o "$PWD/$name.stl" --split
cmp "$name-2.stl" flag.stl

expect_exit 2 "$PROGRAM" missing
expect_text err 'no such file or folder'

expect_exit 0 "$PROGRAM" --help
expect_text out usage
