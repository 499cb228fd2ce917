#!/bin/sh
# Changes real files and links between two of $PROGRAM's reads. The named pipe `slow` holds the run
# up after the files before it are read, as a large file would.
. "$(dirname "$0")/helpers.sh"

# Starts a case in an empty folder, with a run in `a` and `b` that fails its hold check. The files
# are old, so that any write changes their time.
start() {
  cd "$(mktemp -d "$top/case.XXXXXX")"
  printf 'clock c 1000\nchecks 2\nsetup c a z 900 950\n' > a
  printf 'hold c a z 20 30\n' > b
  touch -t 202001010000 a b
  mkfifo slow
}

# Writes a run of the same size that fails its setup check, in the given folder.
rerun() {
  printf 'clock c 1000\nchecks 2\nsetup c a z 990 950\n' > "$1/a"
  printf 'hold c a z 40 30\n' > "$1/b"
}

# Runs the program on the files, and makes the change while it waits for `slow`.
during() {
  change=$1
  shift
  eval "$change" > slow &
  capture "$PROGRAM" "$@"
  wait $!
  last_run="$change, during slack $*"
}

expect_changed() { expect_error "\"$1\": it has changed since it was read"; }

expect_usual_report() {
  expect_code 1
  expect_verdict 'FAIL: 1 of 2 checks failed at 1 endpoint, WNS -10 ps, TNS -10 ps'
  [ ! -s errors ] || fail_expecting 'no errors'
}

top=$PWD

# Two failing runs don't pass together, whether the second overwrites the first or a link moves.
start
during 'rerun .' a slow b
expect_changed a

start
mkdir first second
mv a b first
rerun second
ln -s first latest
during 'rm latest; ln -s second latest' latest/a slow latest/b
expect_changed latest/a

# Each of these changes a name's file, its size or its time, even after the last ordinary file.
for how in 'rm a' 'cp -p a new; mv new a' 'touch a' 'echo >> a; touch -r b a' \
  'rm a; mkdir a' 'rm a; mkfifo a' 'rm a; ln -s a a' 'rm a; ln -s nowhere a'; do
  start
  during "$how" b a slow
  expect_changed a
done

# None of these does, and a pipe isn't checked.
for how in 'chmod 400 a' 'ln a other' 'mv a moved; ln -s moved a' 'cp b new; mv new b' \
  'rm slow' 'rm slow; echo > slow' 'rm slow; ln -s slow slow'; do
  start
  during "$how" a slow /dev/null b
  expect_usual_report
done

# One name isn't counted twice because a copy takes it over between its two reads.
for again in a ./a; do
  start
  during 'cp a new; mv new a' a slow $again
  expect_changed a
done

# Nor is a pipe's name, if a file takes it over.
start
during 'cat a; cp a new; mv new slow' slow ./slow
expect_error './slow: this file is already named as slow'

# A disk such as ext4 gives a removed file's inode to the next one. That doesn't make them one file.
start
during 'for f in a b; do cp $f new; mv new $f; done' a slow b
expect_changed a

# The same goes for a removed pipe, which isn't checked.
start
mkfifo early
cat a > early &
during 'rm early; cp b new; mv new b' early slow b
expect_usual_report
