#!/bin/sh
# Plans updates for large routines of awkward shapes, and prints how long each takes.
set -eu

# Prints version $2 (1 or 2) of a routine whose code is the awk program $1.
generate() { awk -v version="$2" "BEGIN { $1 }"; }

# Plans the switch between two versions, and checks the report's last line. Any $4 is an awk
# program that prints the advice, and any $5 is the number of slots in the frame.
check() {
  generate "$3" 1 > old
  generate "$3" 2 > new
  advice=${4:+--advice advice}
  generate "${4:-}" 2 > advice
  start=$(date +%s%N)
  "$PROGRAM" plan old new $advice ${5:+--slots $5} -o update > report 2> errors || [ $? = 1 ]
  echo "$1: $(wc -l < new) lines in $(( ($(date +%s%N) - start) / 1000000 )) ms"
  [ "$(tail -n 1 report)" = "$2" ] || { echo "$1: $(tail -n 1 report)"; exit 1; }
}

# The new version does the same with its frame reversed, so every value moves at every checkpoint.
long_loop='
  for (i = 0; i < 1000; i++) print "int v" (version == 1 ? i : 999 - i)
  print "bool c"
  for (i = 0; i < 1000; i++) print "v" i " = " i
  print "top:\nv0 = read dial"
  for (i = 0; i < 200000; i++) {
    a = "v" (i * 7 % 1000); b = "v" (i * 13 % 999)
    if (i % 200 == 0) print "checkpoint p" i "\nwrite out, " a
    print a " = add " a ", " b "\nc = lt " a ", " b "\nbranch c, l" i "\n" b " = mul " b ", 3\nl" i ":"
  }
  print "jump top"'
check 'a long loop' '1,000 of 1,000 checkpoints can be used.' "$long_loop"

rehearse_long_loop() {
  echo 'dial 1 2' > readings
  "$PROGRAM" run old -r readings > expected
  "$PROGRAM" rehearse old new update -r readings --after 700 > switched
  grep -q '^; switched at p140000 ' switched
  grep -v '^; switched' switched | cmp - expected
}
rehearse_long_loop

# With c kept too, no slot is free.
full_loop=$(printf '%s\n' "$long_loop" | sed 's/read dial/&\\nc = lt v0, 0/; s/write out/keep c\\n&/')
check 'a long loop in a full frame' '1,000 of 1,000 checkpoints can be used.' "$full_loop" '' 1001
grep -qx 'slots 1001' update
rehearse_long_loop

check 'a long loop with advice' '1,000 of 1,000 checkpoints can be used.' "$long_loop" '
  for (i = 0; i < 1000; i++) print "v" i " = add old.v" i ", 1"'

check 'a huge frame' '10,000 of 10,000 checkpoints can be used.' '
  for (i = 0; i <= 100000; i++) print "int v" (version == 1 ? i : 100000 - i)
  print "v0 = read dial"
  for (i = 1; i <= 100000; i++) print "v" i " = mul v" i - 1 ", 3" (i % 10 ? "" : "\ncheckpoint p" i)
  print "write out, v100000"'

check 'a deep formula' '1 of 1 checkpoint can be used.' '
  print "int x, y\nx = read dial\ny = add x, " version
  for (i = 0; i < 500000; i++) print "y = mul y, x"
  print "checkpoint p\nkeep x\nwrite out, y"'

check 'a lost formula' '0 of 10,000 checkpoints can be used.' '
  print "int y\ny = read dial\ny = add y, " version
  for (i = 0; i < 200000; i++) print "y = mul y, 3" (i % 20 ? "" : "\ncheckpoint p" i)
  print "write out, y"'

check 'a formula of a changed counter' '10,000 of 10,000 checkpoints can be used.' '
  print "int n, y\nn = 0\ntop:\nn = add n, " version "\ny = mul n, 3"
  for (i = 0; i < 200000; i++) print "y = mul y, 3" (i % 20 ? "" : "\ncheckpoint p" i)
  print "write out, y\njump top"'

check 'many ways to one label' '1 of 1 checkpoint can be used.' '
  print "int x, y\nbool c\nx = read dial"
  for (i = 0; i < 100000; i++) print "y = " i "\nc = eq x, " i "\nbranch c, out"
  print "out:\ncheckpoint p\nwrite out, y"'

check 'nested loops' '1 of 1 checkpoint can be used.' '
  print "int x\nbool c\nx = 0"
  for (i = 0; i < 2000; i++) print "l" i ":"
  print "checkpoint p\nx = add x, " version
  for (i = 1999; i >= 0; i--) print "c = lt x, " i "\nbranch c, l" i'

check 'nested loops that test first' '1 of 1 checkpoint can be used.' '
  print "int x\nbool c\nx = 0"
  for (i = 0; i < 50000; i++) print "l" i ":\nc = lt x, " i "\nbranch c, out" i
  print "checkpoint p\nx = add x, " version
  for (i = 49999; i >= 0; i--) print "jump l" i "\nout" i ":"'

# The update in each arm moves across its checkpoint.
check 'a ladder of branches' '0 of 50,000 checkpoints can be used.' '
  print "int n\nbool c\nn = 0\ntop:"
  for (i = 0; i < 50000; i++) {
    print "c = read key\nbranch c, l" i
    print (version == 1 ? "n = add n, 1\ncheckpoint p" i : "checkpoint p" i "\nn = add n, 1")
    print "jump end" i "\nl" i ":"
  }
  for (i = 49999; i >= 0; i--) print "end" i ":"
  print "jump top"'

check 'many readings' '2,000 of 2,000 checkpoints can be used.' '
  print "int x, sum\nsum = 0\ntop:"
  for (i = 0; i < 200000; i++) print "x = read dial" (i % 100 ? "" : "\ncheckpoint p" i) "\nsum = add sum, x"
  print "write out, " version "\njump top"'

# Every variable depends on all the others, and none on the count that's fixed.
check 'a long loop that finishes' '1 of 1 checkpoint can be used.' '
  for (i = 0; i < 1000; i++) print "int v" i "\nv" i " = " i
  print "int n\nbool c\nn = 0\ncal:\nn = add n, " version "\nwrite progress, n"
  for (i = 0; i < 100000; i++) {
    a = "v" (i * 7 % 1000); b = "v" (i * 13 % 999)
    print a " = add " a ", " b "\nc = lt " a ", " b "\nbranch c, l" i "\n" b " = mul " b ", 3\nl" i ":"
  }
  print "c = read more\nbranch c, cal\ncheckpoint p"
  for (i = 0; i < 1000; i++) print "write out, v" i'

# The fix is halfway along, and each loop goes on from the last one's result.
check 'many finished loops' '10,000 of 20,000 checkpoints can be used.' '
  print "int z\nbool c\ntop:\nz = 0"
  for (i = 0; i < 20000; i++) {
    print "l" i ":\nz = add z, " (i == 10000 ? version : 1) "\nc = read more\nbranch c, l" i
    print "checkpoint p" i
  }
  print "write out, z\njump top"'

check 'nested loops that finish' '5,000 of 5,000 checkpoints can be used.' '
  print "int x\nbool c\nx = 0"
  for (i = 0; i < 5000; i++) print "l" i ":\nc = lt x, " i "\nbranch c, out" i "\nbranch c, end"
  print "x = add x, 1"
  for (i = 4999; i >= 0; i--) print "jump l" i "\nout" i ":\ncheckpoint p" i
  print "end:\nwrite out, x\nwrite out, " version'

check 'a long startup' '25,000 of 50,000 checkpoints can be used.' '
  print "int x\nbool c\nx = read dial"
  for (i = 0; i < 50000; i++) {
    print "c = lt x, " i "\nbranch c, l" i "\nwrite set" i ", " (i == 25000 ? version : 0)
    print "l" i ":\ncheckpoint p" i
  }'

# Every channel is written on each pass, and again in its own arm, where the write moves.
check 'a ladder of writes' '0 of 50,000 checkpoints can be used.' '
  print "bool c\ntop:"
  for (i = 0; i < 50000; i++) print "write set" i ", 0"
  for (i = 0; i < 50000; i++) {
    print "c = read key\nbranch c, l" i
    print (version == 1 ? "write set" i ", 1\ncheckpoint p" i : "checkpoint p" i "\nwrite set" i ", 1")
    print "jump end" i "\nl" i ":"
  }
  for (i = 49999; i >= 0; i--) print "end" i ":"
  print "jump top"'

check 'many traded updates' '0 of 50,000 checkpoints can be used.' '
  print "int n\nn = 0\ntop:"
  for (i = 0; i < 50000; i++) {
    print "n = add n, " 2 * i + version "\ncheckpoint p" i "\nn = add n, " 2 * i + 3 - version
  }
  print "jump top"'

check 'a formula of a renamed counter' '10,000 of 10,000 checkpoints can be used.' '
  n = "n" version
  print "int " n ", y\n" n " = 0\ntop:\n" n " = add " n ", 1\ny = mul " n ", 3"
  for (i = 0; i < 200000; i++) print "y = mul y, 3" (i % 20 ? "" : "\ncheckpoint p" i)
  print "write out, y\njump top"' '
  print "n2 = old.n1"'

check 'a formula of a given formula' '0 of 10,000 checkpoints can be used.' '
  print "int k, y\nk = read dial\nk = add k, " version "\ny = read dial"
  for (i = 0; i < 200000; i++) print "y = mul y, k" (i % 20 ? "" : "\ncheckpoint p" i)
  print "write out, y"' '
  print "k = add old.k, 1"'

# Any of the updates so far may have been the last, and each checkpoint has its own advice.
check 'a given value that many branches update' '50,000 of 50,000 checkpoints can be used.' '
  print "int n\nbool c\nn = 0\ntop:"
  for (i = 0; i < 50000; i++) print "c = read key\nbranch c, l" i "\nn = add n, 1\nl" i ":\ncheckpoint p" i
  print "jump top"' '
  for (i = 0; i < 50000; i++) print "at p" i "\nn = add old.n, " i'

# The given value goes into the loop that's halfway along.
check 'finished loops after a given value' '10,000 of 20,000 checkpoints can be used.' '
  print "int z, n\nbool c\nn = 0\ntop:\nn = add n, 1\nz = 0"
  for (i = 0; i < 20000; i++) {
    print "l" i ":\nz = add z, " (i == 10000 ? "n" : 1) "\nc = read more\nbranch c, l" i
    print "checkpoint p" i
  }
  print "write out, z\njump top"' '
  print "n = 7"'

check 'a deep formula in a full frame' '1 of 1 checkpoint can be used.' '
  print "int x, y\nx = read dial\ny = add x, " version
  for (i = 0; i < 500000; i++) print "y = mul y, x"
  print "checkpoint p\nkeep x\nwrite out, y"' '' 2

# Each v takes the one spare slot while it's worked out, in any order. But y's advice takes two.
crowded='
  print "int x, y, a, b, t\nx = read dial\ny = read dial" version "\na = read dial\nb = read dial"
  for (i = 0; i < values; i++) {
    v = "v" i
    print "int " v "\n" v " = read dial" (version == 1 ? "" : "\nt = mul " v ", x\n" v " = add " v ", t")
  }
  for (i = 0; i < checkpoints; i++) print "checkpoint p" i
  print "keep x\nkeep y\nkeep a\nkeep b"
  for (i = 0; i < values; i++) print "keep v" i'
two_spares='print "a = add old.y, 1\nb = add old.y, 2\ny = div a, b\ny = add y, old.y"'
huge="values = 100000; checkpoints = 1; $crowded"
check 'a huge frame that just fits' '1 of 1 checkpoint can be used.' "$huge" "$two_spares" 100006
check 'a huge search that gives up' '0 of 1 checkpoint can be used.' "$huge" "$two_spares" 100005
check 'many searches that give up' '0 of 200 checkpoints can be used.' \
  "values = 30; checkpoints = 200; $crowded" "$two_spares" 35

# The fix is to the test that's halfway along.
check 'many parking loops' '25,000 of 50,000 checkpoints can be used.' '
  print "int x\nbool c\nx = read wind"
  for (i = 0; i < 50000; i++) {
    print "l" i ":\nc = lt x, " i + (i == 25000 ? version : 0) "\nbranch c, l" i "\ncheckpoint p" i
  }'

check 'nested parking loops' '0 of 1 checkpoint can be used.' '
  print "int x\nbool c, d\nx = read wind"
  for (i = 0; i < 50000; i++) {
    print "l" i ":\nc = lt x, " i + (i == 25000 ? version : 0)
    print "d = read key\nd = and d, c\nbranch d, out" i
  }
  for (i = 49999; i >= 0; i--) print "jump l" i "\nout" i ":"
  print "checkpoint p"'

check 'many loops with two ways in' '19,999 of 20,000 checkpoints can be used.' '
  print "int gain, x\nbool c"
  for (i = 0; i < 20000; i++) {
    print "gain = 5\nc = read cold\nbranch c, damp" i "\nsample" i ":\nx = read wind"
    print "c = lt x, " (i == 10000 ? version : 0) "\nbranch c, next" i "\ndamp" i ":\ngain = 2"
    print "next" i ":\nc = read more\nbranch c, sample" i "\ncheckpoint p" i "\nkeep gain"
  }'

check 'many checkpoints in nested loops' '49,999 of 50,000 checkpoints can be used.' '
  print "bool c"
  for (i = 0; i < 50000; i++) {
    print "l" i ":\nc = read done\nbranch c, out" i (i || version == 1 ? "\ncheckpoint p" i : "")
  }
  for (i = 49999; i >= 0; i--) print "jump l" i "\nout" i ":"
  if (version == 2) print "checkpoint p0"'
