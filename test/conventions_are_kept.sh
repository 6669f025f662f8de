#!/bin/sh
# Whatever the conventions are called, and however they're reached, publishing keeps them. This uses
# the built program, $PROGRAM, so that it meets real links under its real limits.
set -eu

example=$(dirname "$0")/../examples/manchester.json

fail() {
  echo "with $saved read as $file, and published into $folder: $1: $(cat err)"
  exit 1
}

# Saves the conventions as site/$saved, with links to them, to their folder and to out.
set_up() {
  rm -rf site
  mkdir -p site/out/2027 "site/$(dirname "$saved")"
  cp "$example" "site/$saved"
  ln "site/$saved" site/hard.json
  ln -s "$saved" site/soft.json
  ln -s "$(dirname "$saved")" site/shelf
  ln -s out site/times
}

# Tries each way to name the conventions and the folder.
check() {
  saved=$1
  expected_code=$2
  for file in "$saved" "out/../$saved" hard.json soft.json "shelf/$(basename "$saved")"; do
    for folder in out times; do
      set_up
      before=$(ls -AiR site)
      code=0
      "$PROGRAM" publish "site/$file" "site/$folder" > printed 2> err || code=$?
      cmp -s "$example" "site/$saved" || fail "they were lost"
      [ "$code" = "$expected_code" ] || fail "it exited with $code"
      [ "$code" != 0 ] || continue

      grep -qF "site/$file" err || fail "they weren't named"
      [ ! -s printed ] && [ "$(ls -AiR site)" = "$before" ] || fail "something was published"
    done
  done
}

for name in board.json notices.txt 2027-01.html 2027-12.txt mosque.json drafts/mosque.json; do
  check "out/2027/$name" 3
done

for name in mosque.json 2026/board.json 2027-drafts/board.json; do
  check "out/$name" 0
done

# Conventions that come from a pipe are in no folder.
cat "$example" | "$PROGRAM" publish /dev/fd/3 site/out 3<&0 < /dev/null > printed
