#!/bin/sh
# Runs the built program, $PROGRAM, on real files. It starts in an empty folder.
set -eu
example=$(dirname "$0")/../example

# Runs the program, saves what it prints in the files out and err, and checks its exit code.
expect_exit() {
  expected=$1
  shift
  code=0
  "$PROGRAM" "$@" > out 2> err || code=$?
  [ "$code" = "$expected" ] || { echo "$*: expected exit code $expected, got $code: $(cat err)"; exit 1; }
}

expect_text() {
  grep -qF -- "$2" "$1" || { echo "expected '$2' in $1, which ends: $(tail "$1")"; exit 1; }
}

expect_exit 1 "$example/code.json" "$example/centre.json"
diff "$example/centre.txt" out

expect_exit 0 --help
expect_text out usage

# Decimals reach Python exactly. In floats, this room would hold 4 and overload its door.
echo '{"area_per_person": {"seats": 0.7}, "width_per_person": 0.2}' > code
echo '{"rooms": [{"name": "A", "use": "seats", "area": 2.1}],
       "doors": [{"name": "Front", "from": "A", "to": "outside", "width": 0.6}]}' > plan
expect_exit 1 code plan
expect_text out 'With every exit open: pass'
expect_text out 'At exits: 3 (Front: 3)'

# The largest measure and the smallest factor give the most people that can be counted.
most=9223372036854.775807
echo '{"area_per_person": {"any": 0.000001}, "width_per_person": 0.000001}' > code
cat > plan <<END
{"rooms": [{"name": "A", "use": "any", "area": $most}],
 "doors": [{"name": "Front", "from": "A", "to": "outside", "width": $most},
           {"name": "Back", "from": "A", "to": "outside", "width": $most}]}
END
expect_exit 0 code plan
expect_text out 'At exits: 9223372036854775807 (Front: 4611686018427387904, Back: 4611686018427387903)'

# If Front is a stair that's half as roomy, rounding doesn't give it the one who's left over.
sed 's/}$/, "stair_width_per_person": 0.000002}/' code > stair_code
sed 's/"name": "Front"/&, "stair": true/' plan > stair_plan
expect_exit 1 stair_code stair_plan
expect_text out 'Stairs, at 0.000002 per person: Front'
expect_text out 'At exits: 9223372036854775807 (Front: 4611686018427387903, Back: 4611686018427387904)'
expect_text out 'Result: FAIL with Back unavailable'

# That many can be directed, or found not to fit.
cat > gated <<END
{"rooms": [{"name": "A", "use": "any", "area": $most}], "corridors": ["Passage"],
 "doors": [{"name": "Front", "from": "A", "to": "outside", "width": $most},
           {"name": "Side", "from": "A", "to": "Passage", "width": $most},
           {"name": "Gate", "from": "Passage", "to": "outside", "width": 0.000001}]}
END
expect_exit 1 --directed code gated
expect_text out 'Directed: Front carries 9223372036854775806 instead of 4611686018427387904'
expect_text out 'Bottleneck: load 9223372036854775807, capacity 1, short by 9223372036854775806'

# One more is refused.
sed 's/"rooms": \[/&{"name": "B", "use": "any", "area": 0.000001}, /' plan > crowded
expect_exit 2 code crowded
expect_text err 'more people than can be counted'

# A report that couldn't be written isn't a verdict.
if [ -w /dev/full ]; then
  code=0
  "$PROGRAM" "$example/code.json" "$example/centre.json" > /dev/full 2> err || code=$?
  [ "$code" = 2 ] || { echo "expected exit code 2 for lost output, got $code"; exit 1; }
  expect_text err 'the report is incomplete'
fi
