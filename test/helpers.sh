# What the scripts in this folder share. It has no #! line, so it isn't run as a test.

# Runs the script on standard input with `--show $1`, saves what it prints in the file out, and
# compares the last line with $2.
expect_totals() {
  "$PROGRAM" --show "$1" > out
  last=$(tail -n 1 out)
  [ "$last" = "  $2" ] || { echo "expected '$2', but got '$last'"; exit 1; }
}
