# What the scripts share. It has no #! line, so it isn't run as a test.

# Runs the program with these arguments into the file `report`, and prints how many milliseconds
# that took.
time_of() {
  start=$(date +%s%N)
  "$PROGRAM" "$@" > report
  echo $((($(date +%s%N) - start) / 1000000))
}

# Checks that the report has a line, whatever its spacing.
expect_line() {
  tr -s ' ' < report | grep -qxF -- " $1" || { echo "expected '$1' in:"; cat report; exit 1; }
}
