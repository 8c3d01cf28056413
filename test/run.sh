#!/bin/sh
# Follows an order through the built program, $PROGRAM, on the real clock.
set -e

# Runs the program, saves what it prints in the files out and err, and checks its exit code.
run() {
  wanted=$1
  shift
  status=0
  "$PROGRAM" "$@" > out 2> err || status=$?
  [ "$status" = "$wanted" ] || { echo "$1: exit code $status, not $wanted"; exit 1; }
}

has() {
  grep -q -- "$2" "$1" || { echo "no '$2' in: $(head -c 500 "$1")"; exit 1; }
}

run 0 issue 3 1234
code=$(cat out)

run 0 explain "$code"
has out "^VALID $code: date .*, warehouse 3, sequence 1234$"

run 0 explain "$(sed -n 's/^Say: //p' out)"
has out "^VALID $code"

# The warehouse, 3, is heard as E.
run 1 explain "$(echo "$code" | sed 's/-3/-E/')"
has out "^GUESS 1\. $code"
has out '^Ask about character 4: is it the number three?$'

run 0 explain "$code" --brief
has out "^$(echo "$code" | tr -d -)$"

run 1 explain "$code" --brief --warehouses 1,2
[ ! -s out ] || { echo "--brief printed an impossible order: $(cat out)"; exit 1; }
has err "^INVALID $code: passes the check, but there is no warehouse 3$"

# About as many words as a command line holds.
run 2 explain $(yes 'double seven' | head -n 20000)
has err 'has 40000$'
