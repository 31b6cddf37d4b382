#!/bin/sh
# Runs the built program, $PROGRAM, on large inputs. It runs in an empty folder.
set -eu

# Checks that the rows of each table cover its record, and that the costs add up to its growth.
audit() {
  awk '
    function finish() {
      if (records && (end != size || costs != (size > was ? size - was : 0))) wrong = 1
    }
    $1 == "record" { finish(); records++; end = costs = 0 }
    $1 == "declared:" { was = size = $2 }
    $1 == "repaired:" && $2 != "no" { size = $2 }
    $1 ~ /^[0-9]+$/ {
      if ($1 != end) wrong = 1
      end += $3 == "(padding)" ? $2 : $3
      if ($4 ~ /^[0-9]+$/) costs += $4
    }
    END { finish(); exit wrong || records != expected }
  ' expected="$1" out || { echo "the report on $2 doesn't add up"; exit 1; }
}

# Writes one record with this many protected fields, and a pin before every nth.
wide_record() {
  awk -v count="$1" -v nth="$2" 'BEGIN {
    print "bounds mantissa 8; record Wide {"
    for (i = 1; i <= count; i++) {
      if (nth && i % nth == 0) printf "p%d: u8 at %d;\n", i, end++
      size = 257 + i * 7919 % 9000
      end += size
      printf "f%d: u8[%d] protected;\n", i, size
    }
    print "}"
  }'
}

# Prints each record's final size and alignment, and each row's offset, from a report.
shapes() {
  awk '
    $1 == "declared:" || ($1 == "repaired:" && $2 != "no") { shape = $2 " " $6 }
    $1 == "offset" { print shape }
    $1 ~ /^[0-9]+$/ { print $1 }
  '
}

# Audits the report on the file named `in`, and checks that --emit declares what it reported.
# A third argument is a cap on alignment.
report_and_emit() {
  "$PROGRAM" ${3:+--max-align "$3"} in > out
  audit "$1" "$2"
  shapes < out > reported
  if [ $# = 3 ]; then
    awk -v cap="$3" 'NF == 2 && $2 > cap { exit 1 }' reported || { echo "$2 is above $3"; exit 1; }
  fi
  "$PROGRAM" --emit ${3:+--max-align "$3"} in > emitted
  "$PROGRAM" --check emitted
  "$PROGRAM" emitted | shapes | cmp - reported
  "$PROGRAM" --emit emitted | cmp - emitted
}

wide_record 200000 0 > in
report_and_emit 1 "a wide record"

wide_record 2000 10 > in
report_and_emit 1 "a wide record with pins"

wide_record 2000 0 > in
report_and_emit 1 "a capped wide record" 16

awk 'BEGIN {
  print "bounds mantissa 8;"
  for (i = 0; i < 166667; i++) {
    printf "record R%d {", i
    for (j = 0; j < 6; j++) printf " f%d: u8[%d] protected;", j, 5000 + (i * 6 + j) * 7919 % 85000
    print " }"
  }
}' > in
"$PROGRAM" --max-align 16 in > out
audit 166667 "a million capped fields"

# Once they're padded, these fields no longer fit before their pins, so every record is searched.
awk 'BEGIN {
  print "bounds mantissa 8;"
  for (i = 0; i < 10000; i++) {
    printf "record R%d {", i
    for (j = end = 0; j < 10; j++) {
      size = 5000 + (i * 10 + j) * (i + j) * 7919 % 85000
      if (j == 9 - i % 3 || j == i % 7) printf " p%d: u8 at %d;", j, end++
      else { printf " f%d: u8[%d] protected;", j, size; end += size }
    }
    print " }"
  }
}' > in
report_and_emit 10000 "many records of ten fields with pins"
report_and_emit 10000 "many capped records of ten fields with pins" 16

awk 'BEGIN {
  print "bounds mantissa 8; record Noisy { key: u8[1001] protected;"
  for (i = 0; i < 500000; i++) printf "pad 4; # %d\r\n", i
  print "}"
}' > in
report_and_emit 1 "a record with many pads and comments"
[ "$(grep -c '^  # [0-9]*$' emitted)" = 500000 ]

awk 'BEGIN {
  print "bounds mantissa 8; record R0 { key: u8[1001] protected; }"
  for (i = 1; i < 100000; i++) printf "record R%d { tag: u8; inner: R%d; }\n", i, i - 1
}' > in
report_and_emit 100000 "deeply nested records"
report_and_emit 100000 "a capped nest of records" 2

# Each of these is refused until the record inside it is aligned less.
awk 'BEGIN {
  print "bounds mantissa 2 step 3;"
  for (i = 0; i < 50000; i++) {
    printf "record Inner%d { key: u8[17] protected at 9; }\n", i
    printf "record Outer%d ordered { tag: u16; inner: Inner%d; end: u16 at 38; }\n", i, i
  }
}' > in
report_and_emit 100000 "many records with tight pins"
report_and_emit 100000 "a capped file with tight pins" 2

# Each of these pins is only overrun once the Page inside has been repaired.
awk 'BEGIN {
  print "bounds mantissa 8; record Page0 { key: u8[2001] protected; rest: u8[7]; }"
  for (i = 1; i < 50000; i++) {
    printf "record Head%d { a: u8; key: u8[1000] protected; n: u64; b: u8; }\n", i
    printf "record Page%d ordered { head: Head%d; inner: Page%d; ", i, i, i - 1
    printf "end: u8 at %d; text: u8[295] protected; }\n", 1712 + 1320 * i
  }
}' > in
report_and_emit 99999 "a nest of tight pins"

# Checks that the file named `in` is refused, with a message that ends as given.
expect_refusal() {
  code=0
  "$PROGRAM" in > out 2> err || code=$?
  [ "$code" = 1 ] && [ ! -s out ] && grep -q -- "$1\$" err || { echo "$code: $(cat err)"; exit 1; }
}

# Each of these pins reaches R0 through all of the records between, by half a billion paths.
awk 'BEGIN {
  print "bounds mantissa 8; record R0 { body: u8[1500] protected at 0; crc: u32; }"
  for (i = 1; i < 50000; i++) {
    printf "record R%d { inner: R%d; %s }\n", i, i - 1, i < 30 ? "twin: R" (i - 1) ";" : ""
  }
  for (i = 0; i < 50000; i++) printf "record Slot%d { inner: R49999 at %d; }\n", i, 4 + 8 * i
}' > in
expect_refusal '; Slot0.inner is pinned at 4, which keeps R0 from being aligned to 8'

# Repairing this on its own would take many minutes if its costs were worked out too.
awk 'BEGIN {
  print "bounds mantissa 8; record Wide ordered { first: u8[1000] protected at 0;"
  for (i = 0; i < 200000; i++) printf "f%d: u8[1001] protected;\n", i
  print "} record Slot { wide: Wide at 1; }"
}' > in
expect_refusal '; Slot.wide is pinned at 1, which keeps Wide from being aligned to 4'

echo 'bounds mantissa 2 step 4; record Huge { all: u8[0xffffffffffff] protected; }' > in
report_and_emit 1 "the largest record"
grep -q '^repaired: 281474976710656 bytes aligned to 281474976710656 (+1)$' out

echo 'bounds mantissa 8; record Huge { half: u8[0x800000000001] protected; }' > in
report_and_emit 1 "a huge record at any address" 1
