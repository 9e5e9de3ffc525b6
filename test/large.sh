#!/bin/sh
# Merges two lists of 20,000 rows, which is far more than any wedding has. Half of each list is in
# the other.
set -eu

printf 'ceremony: Sangeet\nceremony: Wedding\n' > wedding.txt

# Takes the first house number, what follows each name, and the ceremony.
write_list() {
  awk -v first="$1" -v others="$2" -v ceremony="$3" 'BEGIN {
    print "guests,address,ceremonies"
    for (house = first; house < first + 20000; house++) {
      name = ""
      for (rest = house; rest > 0; rest = int(rest / 26)) name = name sprintf("%c", 97 + rest % 26)
      print "Mr. & Mrs. Raj" name " Sharma" others "," house " Station Road," ceremony
    }
  }'
}

write_list 1 " and family" Sangeet > first.csv
write_list 10001 "" Wedding > second.csv
"$PROGRAM" wedding.txt first.csv second.csv > out

grep -qx 'ENVELOPES: 30000' out
grep -Eqx 'Sangeet +20000 +60000 to 120000' out
grep -Eqx 'Wedding +20000 +40000' out
grep -Eqx 'Any ceremony +80000 to 140000' out

# With other honorifics, each guest in both lists is asked about, unless one list is preferred.
sed 's/^Mr\. & Mrs\./Shri \& Smt./' second.csv > titled.csv
"$PROGRAM" wedding.txt first.csv titled.csv --prefer second > out
grep -qx 'ENVELOPES: 30000' out
grep -Eqx 'Any ceremony +80000 to 140000' out
[ "$(grep -c '^[0-9]*\. Shri & Smt\. Raj[a-z]* Sharma and family$' out)" = 10000 ]

# A thousand rows that go by hand raise one question each, and none for every two of them.
for list in first second; do
  sed -n '1,501{s/,[0-9]* Station Road,/,to be given by hand,/;p;}' $list.csv > $list-by-hand.csv
done
code=0
"$PROGRAM" wedding.txt first-by-hand.csv second-by-hand.csv > out || code=$?
[ $code = 1 ]
grep -qx 'TO SETTLE BEFORE PRINTING: 1000' out

# Each couple has a name in common with two in the other list, so the answers could join all 40,000
# rows. Comparing every two of their guests, for the headcount, would take an hour.
for list in 0 1; do
  awk -v list=$list 'function name(n,  text) {
    for (n++; n > 0; n = int(n / 26)) text = text sprintf("%c", 97 + n % 26)
    return "Raj" text " Sharma"
  }
  BEGIN {
    print "guests,address,ceremonies"
    for (n = list; n < 40000; n += 2) print name(n) " & " name(n + 1) "," n + 1 " Station Road,Wedding"
  }' > chain-$list.csv
done
code=0
timeout 30 "$PROGRAM" wedding.txt chain-0.csv chain-1.csv > out || code=$?
[ $code = 1 ]
grep -qx 'TO SETTLE BEFORE PRINTING: 39999' out
grep -Eqx 'Any ceremony +2 to 80000' out
