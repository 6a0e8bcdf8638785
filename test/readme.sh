#!/bin/sh
# Runs each example in README.md, and compares what it prints with the text below it.
set -e
rm -rf tmp/readme
mkdir -p tmp/readme
awk '
  /^```stet$/ { file = "tmp/readme/example" ++count ".stet"; next }
  /^```text$/ { file = "tmp/readme/example" count ".txt"; next }
  /^```$/ { file = "" }
  file { sub("^import gpu/", "import "); print > file }
' README.md

for example in tmp/readme/*.stet; do
  stet run "$example" > tmp/readme/printed
  diff "${example%.stet}.txt" tmp/readme/printed
done

# Callers copy the examples, so one has to show that its way of choosing ids survives a reset.
grep -q '^refused a late event' tmp/readme/*.txt || {
  echo "no example has a replacement refuse a late event"
  exit 1
}

# And a job that reports work but never a completion piles up memory.
for example in tmp/readme/*.stet; do
  if grep -q '\.use(' "$example" && ! grep -q '\.complete(' "$example"; then
    echo "$example never reports a completion"
    is_lacking=yes
  fi
done
test -z "$is_lacking"
