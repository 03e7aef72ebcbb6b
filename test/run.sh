#!/bin/sh
# Tests the output and exit codes of the built program, $PROGRAM. It runs in an empty folder.
set -eu

"$PROGRAM" db init
test "$("$PROGRAM" db post desk Budget)" = 1
test "$("$PROGRAM" db post desk Football)" = 2
test "$("$PROGRAM" db reply 1 ann 'Too high')" = 3

"$PROGRAM" db show 1 > out
diff - out <<END
#1 desk
| Budget
  #3 (reply to #1) ann
  | Too high
2 comments, 3 pages read (1 of the array, 2 of the index)
END

code=0
"$PROGRAM" db show 4 2> err || code=$?
test "$code" = 1
grep -qF "there's no comment #4" err

# A byte that isn't UTF-8 is one of a quotation's 60 characters.
test "$("$PROGRAM" db post desk "$(printf '\377%060d' 0)")" = 4
test "$("$PROGRAM" db quote 4 bo Zeros)" = 5
test "$("$PROGRAM" db show 5 | sed -n 2p)" = "$(printf '> \357\277\275%059d...' 0)"
