# What the scripts have in common. This has no #! line, so it isn't run as a test.
sample=$(dirname "$0")/../skies/ilmere.sky

# Leaves the almanac for these arguments in the file `fast`, and fails unless `--plain` writes the same.
agree() {
  "$PROGRAM" "$@" > fast
  "$PROGRAM" "$@" --plain > plain
  cmp fast plain
}
