#!/bin/sh
# Gives the built program, PROGRAM, things on a real disk that can't be a season's file.
set -eu
folder=$(mktemp -d)
trap 'rm -rf "$folder"' EXIT
mkdir "$folder/folder"
mkfifo "$folder/pipe"
ln -s nowhere/new "$folder/dangling"
head -c 10000000 /dev/zero > "$folder/large"

for name in folder pipe dangling large nowhere/new large/new; do
  status=0
  said=$(timeout 10 "$PROGRAM" --season "$folder/$name" 2>&1) || status=$?
  case "$status $said" in
    "1 kiln: "*"$folder/$name"*) ;;
    *) echo "$name wasn't refused: $status $said"; exit 1 ;;
  esac
done

# A script has no terminal, so this start fails too, and mustn't leave a season behind.
for _ in 1 2; do
  "$PROGRAM" --season "$folder/new" --night 5 2>&1 < /dev/null | grep -q "there's no terminal"
done

test "$(ls -A "$folder" | wc -l)" -eq 4
