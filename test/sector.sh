#!/bin/sh
# Merges two lists of 20,000 rows that are all in one sector. Comparing every two of their addresses
# would take minutes.
set -eu

printf 'ceremony: Wedding\n' > wedding.txt

# Takes the number of the first house, and an awk expression for the address of house n. The two
# lists have the same names.
write_list() {
  awk -v first="$1" 'BEGIN {
    print "guests,address,ceremonies"
    for (n = first; n < first + 20000; n++) {
      name = ""
      for (rest = n - first + 1; rest > 0; rest = int(rest / 26)) name = name sprintf("%c", 97 + rest % 26)
      print "Mr. Raj" name " Sharma,\"" '"$2"' "\",Wedding"
    }
  }'
}

# These differ in one number, in a few numbers that many others have, and only in their PIN codes.
for address in \
  '"House " n ", Sector 17, Chandigarh 160017"' \
  '"Flat " (100 + n % 35) ", Tower " (200 + int(n / 35) % 35) ", Plot " (300 + int(n / 1225)) ", Sector 17, Chandigarh"' \
  '"House 1, Sector 17, Chandigarh " (100000 + n)'
do
  write_list 1 "$address" > first.csv
  write_list 20001 "$address" > second.csv
  timeout 30 "$PROGRAM" wedding.txt first.csv second.csv --trust-addresses > out
  grep -qx 'ENVELOPES: 40000' out
  grep -Eqx 'Wedding +40000 +40000' out
done

# The sector by itself is alike to every house in it.
echo 'Om Das and family,"Sector 17, Chandigarh",Wedding' >> second.csv
code=0
timeout 30 "$PROGRAM" wedding.txt first.csv second.csv --trust-addresses > out || code=$?
[ $code = 1 ]
grep -qx 'TO SETTLE BEFORE PRINTING: 40000' out
