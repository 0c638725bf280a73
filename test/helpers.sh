# What the shell scripts share. Each works in an empty folder, with a site at ./site.

die() { echo "$*"; exit 1; }

# Runs a command of the tool, saves what it prints in out and err, and checks its exit code.
expect_exit() {
  expected=$1
  shift
  code=0
  "$PROGRAM" site "$@" > out 2> err || code=$?
  [ "$code" = "$expected" ] || die "$*: expected exit code $expected, but got $code: $(cat err)"
}

expect_text() { grep -qF -- "$2" "$1" || die "expected '$2' in $1, but got: $(cat "$1")"; }

eventually() {
  for _ in $(seq 600); do
    if "$@" > /dev/null 2>&1; then return; fi
    sleep 0.05
  done
  die "never happened: $*"
}

# These take a process ID.
is_running() { grep -qs '^State:[^Z]*$' "/proc/$1/status"; }
is_gone() { ! is_running "$1"; }
