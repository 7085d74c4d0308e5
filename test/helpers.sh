# Checks that the scripts here share. It has no #! line, so it isn't run as a test itself.

# expect_exit CODE COMMAND... runs a command, saves what it prints in the files out and err, and
# checks its exit code.
expect_exit() {
  expected_code=$1
  shift
  code=0
  "$@" > out 2> err || code=$?
  if [ "$code" != "$expected_code" ]; then
    echo "$*: expected exit code $expected_code, but got $code: $(end_of err)"
    exit 1
  fi
}

# expect_text FILE TEXT checks that a line of the file contains the text.
expect_text() {
  grep -qF -- "$2" "$1" || { echo "expected '$2' in $1, but got: $(end_of "$1")"; exit 1; }
}

# A file can be far too large to show whole.
end_of() {
  tail -n 30 "$1" | cut -c 1-200
}
