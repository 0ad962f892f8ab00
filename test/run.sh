#!/bin/sh
# Tests the output and exit codes of the built program, $PROGRAM.
set -eu

scratch=$(mktemp -d)
trap 'rm -rf "$scratch"' EXIT
cd "$scratch"

"$PROGRAM" > out <<'END'
{"type":"arrive","at":"2027-01-07T08:00:00Z","driver":"ann","vehicle":"large"}
{"type":"request","at":"2027-01-07T08:00:00Z","request":"r1","needs":"large"}
{"type":"dispatch","at":"2027-01-07T08:00:00Z"}
END
diff - out <<'END'
{"type":"offer","request":"r1","driver":"ann"}
{"type":"dispatched","unserved":[]}
END

code=0
echo nonsense | "$PROGRAM" > out 2> err || code=$?
[ "$code" = 1 ]
grep -q '"reason":"malformed"' out

code=0
"$PROGRAM" missing 2> err || code=$?
[ "$code" = 2 ]
grep -q 'no such file or folder' err
