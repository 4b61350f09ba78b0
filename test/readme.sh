#!/bin/sh
# Runs each of README.md's examples with the built program, $PROGRAM, and checks that it prints
# what's shown. A line of … stands for any number of lines.
set -eu

project=$(dirname "$0")/..
cp -R "$project/examples" .

# Example N goes in N.arguments and N.shown.
awk '/^    \$ tmp\/main / {
    n++; is_shown = 1; blanks = ""
    print substr($0, 16) > (n ".arguments")
    next
  }
  /^[^ ]/ { is_shown = 0 }
  is_shown && /^$/ { blanks = blanks "\n"; next }
  is_shown { print blanks substr($0, 5) > (n ".shown"); blanks = "" }' "$project/README.md"

for file in *.arguments; do
  arguments=$(cat "$file")
  printed=$("$PROGRAM" $arguments)
  pattern=$(sed 's/^ *…$/*/' "${file%.arguments}.shown")
  case $printed in
    $pattern) ;;
    *) printf 'README.md is wrong about %s, which prints:\n%s\n' "$arguments" "$printed"; exit 1 ;;
  esac
done
