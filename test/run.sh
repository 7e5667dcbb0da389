#!/bin/sh
# Runs the built program, $PROGRAM, in an empty folder.
set -eu

# Runs a command, saves what it prints in the files out and err, and checks its exit code.
run() {
  wanted=$1
  shift
  code=0
  "$@" > out 2> err || code=$?
  [ "$code" = "$wanted" ] || { echo "$*: exit code $code, not $wanted: $(cat err)"; exit 1; }
}

# Looks for some text in a file, however wide the gaps between its columns are.
has() {
  tr -s ' ' < "$1" | grep -qF -- "$2" || { echo "'$2' isn't in $1"; exit 1; }
}

# 401 equal spans have 2^401 patterns. In the middle, they act as an endless beam, whose worst
# moments are wL²/12 in a span and -(1 + √3)wL²/24 over a support.
awk 'BEGIN {
  print "support pin"
  for (i = 0; i < 401; i++) print "span 6 EI 42000\nlive uniform 10\nsupport roller"
  print "combination L live 1"
}' > equal.beam
run 0 "$PROGRAM" equal.beam --decimals 6
has out ' 201 1203.000000 30.000000 L 1,3,..,401 -15.000000 L 2,4,..,400'
has out ' -40.980762 L 2,4,..,200,201,203,..,401'
has out 'total load 0.000000 24060.000000'

# Unequal spans make the exact numbers far longer. The program checks its own balance.
awk 'BEGIN {
  print "support free"
  for (i = 1; i <= 150; i++) {
    printf "span %d.%02d EI %d\n", 3 + i % 7, i * 37 % 100, 20000 + i * 7919 % 70000
    print "dead point 10 at 1.3\nlive uniform 4 from 0.5 to 3"
    print "support", (i == 120 ? "fixed" : i % 25 == 0 ? "free" : "roller")
  }
  print "combination ULS dead 1.35 live 1.5"
}' > unequal.beam
run 0 "$PROGRAM" - < unequal.beam
has out 'total load 1500.000 1500.000'

# The peaks of 100 unequal spans take under a second. The limit leaves room for a busy machine.
awk 'BEGIN {
  print "support pin"
  for (i = 1; i <= 100; i++) {
    printf "span %d.%03d EI %d\n", 4 + i % 5, i * 377 % 1000, 20000 + i * 7919 % 70000
    print "dead uniform 12\nlive uniform 8\nlive point 20 at 2.5\nsupport roller"
  }
  print "combination ULS dead 1.35 live 1.5\ncombination relief dead 1 live 1.5"
}' > hundred.beam
run 0 timeout 10 "$PROGRAM" hundred.beam

# Three limits add about half as much again.
cat >> hundred.beam <<END
service SLS dead 1 live 1
service Q live 1
service creep dead 3 live 1.6
limit SLS span/250
limit Q 3 mm
limit creep span/200
END
run 4 timeout 15 "$PROGRAM" hundred.beam
[ "$(grep -cE '  (ok|FAILS)$' out)" = 300 ]

# Its summary is the report as far as the limits' last line, and then the uplift line, as a few of
# its supports have to pull down.
{ sed 's/^Peaks among .*/Peaks/; /^To meet all limits/q' out; echo; grep '^Uplift' out; } > shortened
run 4 timeout 15 "$PROGRAM" hundred.beam --summary
cmp shortened out

# The most divisions, on three spans. Each has 10,001 rows in each of three tables, as its peaks are
# among them.
{ head -n 10 equal.beam | sed 's/span 6/span 10/'; echo 'combination L live 1'; } > three.beam
run 0 timeout 20 "$PROGRAM" three.beam --divisions 10000
[ "$(grep -cE '^ +[1-3] +[0-9]+\.[0-9]{3} ' out)" = 90009 ]
run 2 timeout 5 "$PROGRAM" three.beam --divisions 9999999999
has err '--divisions must be 1 to 10000'
[ ! -s out ]

# No search could walk along these spans. The overhang's highest moment is zero all the way, and the
# first span's is wL²/8, at its middle.
cat > long.beam <<END
support pin
span 2e30 EI 1e120
live uniform 2
support roller
span 1e30 EI 1e120
live uniform 2
support free
combination L live 1
END
run 0 timeout 10 "$PROGRAM" long.beam --divisions 1
has out "$(printf 'Moment (kNm) highest 1%060d.000 1 1%030d.000 L 1' 0 0)"

# Nor could one for a limit. The span's worst is 5wL⁴/384EI, and `idle` is level all the way.
printf 'service Q live 1\nservice idle live 0\nlimit Q 500 mm\nlimit idle 1 mm\n' >> long.beam
run 4 timeout 10 "$PROGRAM" long.beam --divisions 1
has out "$(printf '1 Q 500 mm 500.000 416.667 1%030d.000 1 0.834 ok' 0)"
has out "$(printf '2 idle 1 mm 1.000 0.000 2%030d.000 none 0.000 ok' 0)"

printf 'support pin\nspan 4 EI 1\nsupport free\ncombination D dead 1\n' > unstable.beam
run 1 "$PROGRAM" unstable.beam
has err 'pivot freely about support 1'
[ ! -s out ]

printf 'support \377\n' > binary.beam
run 1 "$PROGRAM" binary.beam
has err "line 1: this isn't UTF-8"

printf 'support fixed\nspan 4 EI 1\nsupport free\ncombination D dead 1\n' > small.beam
if [ -w /dev/full ]; then
  run 3 sh -c '"$PROGRAM" small.beam > /dev/full'
  has err 'output was lost'

  # Lost output outranks a limit that fails.
  run 3 sh -c '"$PROGRAM" long.beam --divisions 1 > /dev/full'
  run 3 sh -c '"$PROGRAM" long.beam --divisions 1 --summary > /dev/full'
fi
