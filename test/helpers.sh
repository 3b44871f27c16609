# Shared by the scripts in this folder, which run the built program, $PROGRAM, in an empty folder.

fail() {
  echo "$*"
  cat err
  exit 1
}

# expect_exit CODE COMMAND...: runs the command, and saves what it prints in the files out and err.
expect_exit() {
  expected_code=$1
  shift
  code=0
  "$@" > out 2> err || code=$?
  [ "$code" = "$expected_code" ] || fail "$*: expected exit code $expected_code, but got $code"
}

# expect_text FILE TEXT
expect_text() { grep -qF -- "$2" "$1" || fail "expected '$2' in $1"; }

# expect_file FILE CONTENTS
expect_file() { [ "$(cat "$1")" = "$2" ] || fail "expected '$2' in $1, but got '$(cat "$1")'"; }

# wait_for TEST...: waits up to twenty seconds for the test to pass.
wait_for() {
  for _ in $(seq 400); do
    if "$@"; then return; fi
    sleep 0.05
  done
  fail "still not true: $*"
}

cat > policy <<'END'
class usage
  exit 2
  permanent
class busy
  phrase "service unavailable"
  retries 2
  delay 10ms
class crash
  signal KILL
  retries 1
  delay 0s
class flaky
  exit 1
  retries 1
  delay 0s
END
