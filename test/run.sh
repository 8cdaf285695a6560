#!/bin/sh
# Runs the built program, $PROGRAM, in an empty folder.
set -eu

"$PROGRAM" --help | grep -qF -- '--oven-max'

# The example in README.md.
printf '6 0 8 100\n5.9 0 7.9 101\n5.3 0 7.1 104\n5 0 6.6 131\n' | "$PROGRAM" > out
diff - out <<'END'
Steps are 10 to 50 °C, up to 700 °C. Susceptibility may rise by at most 20%.
Type each reading as x y z susceptibility, or type done to finish.
Measure at room temperature, 20 °C.
20 °C: remaining 1.0000, susceptibility 100
Heat to 70 °C, cool, and measure.
70 °C: remaining 0.9860, susceptibility 101
Heat to 120 °C, cool, and measure.
120 °C: remaining 0.8860, susceptibility 104
Heat to 145 °C, cool, and measure.
145 °C: remaining 0.8280, susceptibility 131
STOP: new magnetic minerals are forming. Don't heat this specimen again.
Susceptibility rose from 100 at 20 °C to 131 at 145 °C.
That rise is more than 20% of the room-temperature value, 100.
END

# A refused line ends the run, and the complaint comes after the earlier replies.
printf '6 0 8 100\n5.9 0 7,9 150\n5.3 0 7.1 104\n' > readings
code=0
"$PROGRAM" < readings > out 2>&1 || code=$?
test "$code" = 2
tail -n 2 out > last
diff - last <<'END'
Heat to 70 °C, cool, and measure.
advisor: line 2: z has to be a number, such as -1.5 or 2.4e-6.
END

# Far more steps than any oven has room for.
yes '1 2 3 100' | "$PROGRAM" --room 0 --min-step 1 --max-step 1 --oven-max 200000 > out
test "$(grep -c '^Heat to' out)" = 200000
tail -n 1 out | grep -qF "the oven's maximum of 200000"

# A list that's nearly as long as an argument can be. Steps of 3 alone would miss most of it.
yes '1 2 3 100' | "$PROGRAM" --min-step 2 --max-step 3 --oven-max 150000 \
  --include "$(seq -s , 30 10 150000)" > out
test "$(grep -c '0 °C: remaining' out)" = 14999
tail -n 1 out | grep -qF "the oven's maximum of 150000"

# Input that can't be read is an error, and not the end of the session.
code=0
"$PROGRAM" < . > out 2> err || code=$?
test "$code" = 2
test "$(grep -c Finished out)" = 0
