#!/bin/sh
# Runs each kind of search through the built program, $PROGRAM, on a list of a million orders.
set -e

# 2,000 orders a day from each of 5 warehouses, for the 100 days up to 2027-01-07.
awk 'BEGIN {
  for (i = 0; i < 31; i++) symbol[i] = substr("0123456789ABCDEFGHJKMNPRSTVWXYZ", i + 1, 1)
  for (day = 2464; day <= 2563; day++)
    for (warehouse = 1; warehouse <= 5; warehouse++)
      for (sequence = 0; sequence < 2000; sequence++) {
        rest = (day * 31 + warehouse) * 29791 + sequence
        code = ""
        first = second = 0
        for (weight = 13; weight >= 7; weight--) {
          digit = rest % 31
          rest = int(rest / 31)
          code = symbol[digit] code
          first += weight * digit
          second += weight * weight * digit
        }
        printf "%s%s%s Account %d, two desk lamps\r\n", code, symbol[first % 31], symbol[second % 31], ++line
      }
}' > orders.txt

# Explains a code, with any options after it, and checks the exit code and a line of the output. A
# caller is waiting, so a run should take under a second. The limit leaves room for a busy machine.
explain() {
  status=0
  timeout 20 "$PROGRAM" explain $1 --orders orders.txt --today 2027-01-07 > out 2>&1 || status=$?
  [ "$status" = "$2" ] || { echo "$1: exit code $status, not $2"; exit 1; }
  grep -q -- "$3" out || { echo "$1: no '$3' in: $(head -c 500 out)"; exit 1; }
}

order='2MN-318-TKB: .* \[Account 995235, two desk lamps\]$'
explain 2MN-318-TKB 0 "^VALID $order"
explain 2MN-618-TJ1 1 "isn't in the list of orders$"
for heard in 2MN-318-PKB M2N-318-TBK 2MN-38-TKB 2MN-318-TKBB; do
  explain "$heard" 1 "^GUESS [0-9]*\. $order"
done

explain '2MN-318-TKB --brief' 0 '^2MN318TKB$'
explain '2MN-318-TKBB --brief' 1 '^GUESS 2MN318TKB$'
explain '2MN-618-TJ1 --brief' 1 "isn't in the list of orders$"

# No listed order is later than this unlisted one, so the whole list is searched for one.
explain 2MN-618-TJ7 1 'and may be newer than the list of orders$'
explain '2MN-618-TJ7 --brief' 1 'and may be newer than the list of orders$'

echo 2MN-318-PKB >> orders.txt
explain 2MN-318-TKB 2 'line 1000001 '

# The same list, with only carriage returns.
tr -d '\n' < orders.txt > returns.txt
mv returns.txt orders.txt
explain 2MN-318-TKB 2 'line 1000001 '
