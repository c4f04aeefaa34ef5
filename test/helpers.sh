# What the scripts in this folder share. It has no #! line, so it isn't run as a test.

# Runs $PROGRAM, saves what it prints in the file out, and checks its verdict. If the script has set
# max_seconds, the verdict has to come within that time.
expect_verdict() {
  expected=$1
  shift
  timeout "${max_seconds:-0}" "$PROGRAM" "$@" > out || true
  if [ "$(head -n 1 out)" != "$expected" ]; then
    echo "$*: expected $expected${max_seconds:+ in $max_seconds s}, but got: $(cat out)"
    exit 1
  fi
}
