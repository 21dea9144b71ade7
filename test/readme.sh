#!/bin/sh
# Runs each example in README.md with the built program, $PROGRAM, and compares what it prints.
set -eu

project=$(dirname "$0")/..
mkdir tmp
ln -s "$PROGRAM" tmp/ancestry
ln -s "$project/samples" samples

# An example is an indented block that begins with "$ ". Those are the page's only indented lines.
awk '/^    \$ / { count++; print substr($0, 7) > (count ".command"); shown = count ".shown"; next }
  /^[^ ]/ { shown = "" }
  shown { print substr($0, 5) > shown }' "$project/README.md"

for command in *.command; do
  # The page has a blank line after each example. The examples' exit codes aren't shown.
  { sh "$command" || true; echo; } > printed 2>&1
  diff "${command%.command}.shown" printed
done
