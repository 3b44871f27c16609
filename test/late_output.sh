#!/bin/bash
# Error output that arrives after the command has failed, as it does through a slow filter.
set -eu
. "$(dirname "$0")/helpers.sh"

cat > policy <<'END'
class usage
  phrase "no such option"
  permanent
class rest
  retries 1
  delay 10ms
END

# It's passed on, and decides the class.
cat > stamped <<'END'
exec 2> >(while read -r line; do sleep 0.1; echo "$line"; done >&2)
echo ran
seq 18 >&2
echo 'no such option: --frce' >&2
exit 1
END
expect_exit 1 "$PROGRAM" run -p policy bash stamped
expect_file out ran
expect_text err 'no such option: --frce'
expect_text err "because it's permanent"

# It can request a wait.
cat > held <<'END'
exec 2> >(sleep 2; cat >&2)
echo ran
echo 'Retry-After: 3600' >&2
exit 1
END
expect_exit 1 "$PROGRAM" run -p policy --deadline 1m bash held
expect_file out ran
expect_text err 'would miss the deadline'

# A silent leftover that holds the output open gets the whole wait too.
expect_exit 1 "$PROGRAM" run -p policy --grace 2s sh -c \
  'echo ran; (sleep 1.4; echo late; exec sleep 20) & exit 1'
expect_file out "ran
late
ran
late"
expect_text err 'is spent'
