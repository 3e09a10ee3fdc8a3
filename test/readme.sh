#!/bin/sh
set -e
# Runs each of README.md's examples, and checks that it prints the lines that are shown below it.
top=$(dirname "$0")/..
mkdir tmp
ln -s "$PROGRAM" tmp/almanac
cp -R "$top/skies" skies

sed -n 's/^    //p' "$top/README.md" > examples
grep -q '^\$ tmp/almanac ' examples
while IFS= read -r line; do
  case $line in
    '$ stet build '* | ...) ;;
    '$ '*) sh -c "${line#??}" > printed < /dev/null ;;
    *) grep -qFx -e "$line" printed || { echo "README.md shows a line that isn't printed: $line"; exit 1; } ;;
  esac
done < examples
