#!/bin/sh
# Tests the output and exit codes of the built program, $PROGRAM. It runs in an empty folder.
set -eu

# Runs a command, saves what it prints in the files out and err, and checks its exit code.
expect_exit() {
  expected_code=$1
  shift
  code=0
  "$@" > out 2> err || code=$?
  if [ "$code" != "$expected_code" ]; then
    echo "$*: expected exit code $expected_code, but got $code: $(cat err)"
    exit 1
  fi
}

expect_text() {
  grep -qF -- "$2" "$1" || { echo "expected '$2' in $1, but got: $(cat "$1")"; exit 1; }
}

printf 'st2 [r1+8], r2\n' > store.s
expect_exit 0 "$PROGRAM" assemble store.s -o store.bin
expect_exit 0 "$PROGRAM" list store.bin
expect_text out 'st2 [r1+8], r2'

# Assembling never replaces its source, however each of the two is reached.
touch source.s
ln -s source.s link.s
ln source.s twin.s
for original in store.bin store.s; do
  cp "$original" source.s
  for program in source.s link.s twin.s /dev/stdin -; do
    for target in source.s link.s twin.s; do
      expect_exit 2 "$PROGRAM" assemble "$program" -o "$target" < source.s
      expect_text err 'would overwrite the program'
      cmp "$original" "$target"
    done
  done
done

# Nor does it if standard input has been read from, is open for writing too, or is a pipe.
printf '; A title.\njmp end\nend: halt\n' > kept.s
for script in \
  '{ "$PROGRAM" run - && "$PROGRAM" assemble - -o p.s; } < p.s' \
  '{ read -r title; "$PROGRAM" assemble - -o p.s; } < p.s' \
  '"$PROGRAM" assemble - -o p.s <> p.s' \
  'cat p.s | "$PROGRAM" assemble - -o p.s'
do
  cp kept.s p.s
  expect_exit 2 sh -c "$script"
  cmp kept.s p.s
done

# Text is kept even if standard output or another descriptor is open on it.
ln -s p.s p_link.s
for out in 'p.s >> p.s' 'p_link.s 1<> p.s' '/dev/fd/3 3<> p.s'; do
  expect_exit 2 sh -c "\"\$PROGRAM\" assemble store.s -o $out"
  expect_text err "which isn't bytecode"
  cmp kept.s p.s
done

# A new file may be made, and then replaced.
for _ in 1 2; do
  expect_exit 0 "$PROGRAM" assemble - -o other.bin < source.s
  cmp store.bin other.bin
done

expect_exit 0 "$PROGRAM" assemble - -o /dev/stdout < source.s
cmp store.bin out

# A standard stream is added to, whatever its file holds.
ln -s /dev/stdout stdout_link
for out in '/dev/stdout >>' '/dev/fd/1 >>' '/proc/self/fd/1 >>' 'stdout_link >>' \
  '/dev/stderr 2>>' '/dev/fd/2 2>>' '/proc/self/fd/2 2>>'
do
  cp kept.s log
  expect_exit 0 sh -c "\"\$PROGRAM\" assemble store.s -o $out log"
  cat kept.s store.bin | cmp - log
done

# Pipes and devices are written without being read, and a descriptor's empty file is filled.
mkfifo pipe
timeout 60 cat pipe > piped.bin &
expect_exit 0 timeout 60 "$PROGRAM" assemble store.s -o pipe
wait
cmp store.bin piped.bin
expect_exit 0 "$PROGRAM" assemble store.s -o /dev/null
expect_exit 0 "$PROGRAM" assemble store.s -o /dev/fd/3 3> third.bin
cmp store.bin third.bin

# A source that can't be reached is bad input, and not lost output.
ln -s loop.s loop.s
expect_exit 2 "$PROGRAM" assemble loop.s -o other.bin

expect_exit 2 "$PROGRAM" list missing
expect_text err 'no such file or folder'

expect_exit 0 "$PROGRAM" --help
expect_text out usage

# Output that can't be written gives 3. Help is printed by std/cli, and gives 101 instead.
expect_exit 3 sh -c '"$PROGRAM" list store.s > /dev/full'
expect_exit 101 sh -c '"$PROGRAM" --help > /dev/full'
