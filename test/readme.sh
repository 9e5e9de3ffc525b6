#!/bin/sh
# Runs the commands in the README's example, and checks that each other line that it shows is in
# what they print, or in the example's files.
set -eu

project=$(dirname "$0")/..
mkdir tmp example
ln -s "$PROGRAM" tmp/main
cp "$project"/example/*.csv "$project"/example/wedding.txt example
sed -n '/^### 1\./,/^## /s/^    //p' "$project"/README.md > shown
grep '^\.\./tmp/main ' shown > commands
[ "$(wc -l < commands)" -eq 4 ]

cd example
codes=
while read -r command; do
  code=0
  sh -c "$command" >> ../printed || code=$?
  codes="$codes$code"
done < ../commands
[ "$codes" = 1100 ]
grep -q '^"household-75e723ab9b",""' ../tmp/questions.csv

cat ../printed ./* > ../everything
grep -v -e '^\.\./tmp/main ' -e '^\.\.\.$' ../shown | while IFS= read -r line; do
  grep -qF -- "$line" ../everything || { echo "the README shows this, wrongly: $line"; exit 1; }
done
