#!/bin/sh
# Classifies the failures of real processes.
set -eu
. "$(dirname "$0")/helpers.sh"

# The pause splits the phrase across two reads.
expect_exit 1 "$PROGRAM" run -p policy sh -c \
  'echo ran; printf "Service Un" >&2; sleep 0.1; printf available >&2; exit 1'
expect_file out "ran
ran
ran"
expect_text err 'class busy: stopping, because its allowance of 2 retries is spent'

# Standard output isn't error output.
expect_exit 3 "$PROGRAM" run -p policy sh -c 'echo service unavailable; exit 3'
expect_text err 'attempt 1 exited with 3, which matches no class'

expect_exit 137 "$PROGRAM" run -p policy sh -c 'kill -KILL $$'
expect_text err 'attempt 2 was killed by SIGKILL, which is class crash'

# Any bytes pass through, in arguments and in errors, and so do other descriptors.
printf '\377\033[1m' > expected
expect_exit 0 "$PROGRAM" run -p policy -- sh -c 'printf %s "$1" >&2; echo three >&3' - "$(cat expected)" 3> extra
cmp expected err
expect_file extra three

expect_exit 127 "$PROGRAM" run -p policy ./absent
expect_exit 126 "$PROGRAM" run -p policy ./policy
