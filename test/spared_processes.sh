#!/bin/bash
# The processes that retry leaves alone: what a success started, and the children that it inherited.
set -eu
. "$(dirname "$0")/helpers.sh"

# A server that a successful attempt started lives on, and can still write errors.
cat > server <<'END'
for _ in $(seq 400); do [ -e go ] || sleep 0.05; done
echo still here >&2
END
expect_exit 0 "$PROGRAM" run -p policy sh -c 'sh server &'
touch go
wait_for grep -q 'still here' err

# That's so even if PATH has only the deployment's own tools.
rm go
expect_exit 0 env PATH=/absent "$PROGRAM" run -p policy /bin/sh -c 'PATH=$1; sh server &' - "$PATH"
touch go
wait_for grep -q 'still here' err

# A child that the program inherited from the shell, here its own logger, isn't a leftover.
"$PROGRAM" run -p policy sh -c 'exit 1' 2> >(cat > err) || true
wait_for grep -q 'attempt 2 exited with 1' err

# Nor are that child's own children, when there are leftovers to stop.
"$PROGRAM" run -p policy sh -c 'sleep 30 & exit 2' 2> >(cat | cat > err) || true
wait_for grep -q 'attempt 1 exited with 2' err
