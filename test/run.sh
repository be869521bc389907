#!/bin/sh
# Tests the output and exit codes of the built program, $PROGRAM. It runs in an empty folder.
set -eu

cat > export.json <<'END'
{"users": ["ann", "bob"],
 "groups": [{"name": "A", "users": ["ann", "bob"], "subgroups": ["B"]},
            {"name": "B", "subgroups": ["A"]}],
 "resources": [{"name": "pay roll", "granted_to": ["B"]}]}
END

cat > expected <<'END'
To end the access of user "ann" to resource "pay roll", make 1 removal:

1. Remove user "ann" from group "A"
   Cuts "ann" > "A" > "B" > "pay roll"

Other resources that user "ann" loses: none

Groups that user "ann" is no longer in:
   "A"
   "B"

Everyone else keeps exactly the access they have.
END

"$PROGRAM" export.json ann 'pay roll' > out
diff expected out
cat export.json | "$PROGRAM" - ann 'pay roll' > out
diff expected out

code=0
"$PROGRAM" export.json cy 'pay roll' > out 2> err || code=$?
test "$code" = 1
test ! -s out
grep -qF 'no user "cy"' err
