# Next Heating Step Advisor

A console for the thermal demagnetization of one rock specimen. It proposes each temperature, takes
the reading made after that heating, and stops the specimen when a rise in susceptibility shows that
new magnetic minerals are forming.

## Running it
Build it with `stet build`, and run `tmp/main`. Type each reading as `x y z susceptibility`, in any
units as long as they stay the same. Numbers such as `2.4e-6` are fine.

    $ tmp/main
    Steps are 10 to 50 °C, up to 700 °C. Susceptibility may rise by at most 20%.
    Type each reading as x y z susceptibility, or type done to finish.
    Measure at room temperature, 20 °C.
    > 6 0 8 100
    20 °C: remaining 1.0000, susceptibility 100
    Heat to 70 °C, cool, and measure.
    > 5.9 0 7.9 101
    70 °C: remaining 0.9860, susceptibility 101
    Heat to 120 °C, cool, and measure.
    > 5.3 0 7.1 104
    120 °C: remaining 0.8860, susceptibility 104
    Heat to 145 °C, cool, and measure.
    > 5 0 6.6 131
    145 °C: remaining 0.8280, susceptibility 131
    STOP: new magnetic minerals are forming. Don't heat this specimen again.
    Susceptibility rose from 100 at 20 °C to 131 at 145 °C.
    That rise is more than 20% of the room-temperature value, 100.

| Option | Default | Meaning |
|-|-|-|
| `--room` | 20 | the temperature of the first reading, in °C, from 0 up |
| `--oven-max` | 700 | the oven's maximum |
| `--min-step`, `--max-step` | 10, 50 | the smallest and largest step |
| `--max-rise` | 0.2 | the allowed rise in susceptibility, as a fraction (0 to 1) of the first |

Each step aims to change the magnetization by 5% of its first length, going by the last step's rate.
The change is the vector difference, so a swing in direction shortens the step too. A rise in
susceptibility counts from the lowest reading so far, however many steps it takes.

At a terminal, a bad line stays in place to be mended, Up recalls earlier readings, Ctrl-C drops the
line, and Ctrl-D on an empty line finishes. `tmp/main | tee log` keeps a copy of the replies.

Readings can also come from a pipe or a file, one to a line. Blank lines are skipped there, and the
first refused line ends the run, with `advisor: line N: REASON.` on standard error. Lines count from
1, blank ones included. The same options and readings always give the same proposals, so to resume a
specimen, enter its readings again. The exit code is 0 however the specimen ends, and 2 for a bad
option, unreadable input, or a refused line in a pipe or a file.

## What's proved
For any settings and any typed lines:
- Each proposed temperature is above the last and no more than the oven's maximum, by a whole number
  of degrees between the smallest and largest step.
- A specimen is stopped as altered exactly when its susceptibility is more than the limit above any
  earlier reading. The step that the stop names is the one with the lowest susceptibility, or the
  earliest of several equal ones, and the rise from it is more than the limit.
- The advisor stops it otherwise only when the smallest step would pass the oven's maximum.
- A stopped specimen takes no more readings and gets no further proposal, and nor does one that the
  technician has finished.
- Each step's remaining fraction is its length over the first one's, in floating point.
- Until the session ends, a line is accepted exactly when it's `done`, or four readable numbers
  within a float's limits (NOTES.md). Any first length from 1e-25 to 1e25 is within them, and after
  that any length up to 1e25. The check that the line editor calls gives the same answer.
- An accepted reading is recorded as it was read, at the temperature that was asked for. A refused
  line changes nothing.
- Once a line from a file or a pipe is refused, no other line is read, no more replies are printed,
  and the exit code is 2.
- The first heating is the largest step, and so is one that follows a measured change of zero. Only
  the oven's maximum cuts a step short.
- The program's own arithmetic and indexes can't crash it, apart from the run-time checks below.

With a `--max-step` of up to 10,000, and a measured change of up to 1e30 times the first length (a
difference above 1.8e308 overflows a float, and gets the smallest step):
- Each later step is the allowed one that comes nearest to a change of 5% at the last step's rate, to
  within rounding. So a flat stretch gets the lab's largest step, and a steep one its smallest.
- Over the same number of degrees, a larger change never gets a larger step.

The proofs start from the numbers that were read and the lengths worked out from them, and stop at
the decision. They don't cover the text that's printed about it, or a crash inside a library.

## What's only tested
- Working out a length, and the difference of two magnetizations.
- Reading a susceptibility's digits, and so which ones count as readable.
- The printed text, including the reason for a stop, and the rest of the loop that reads lines and
  prints replies, such as skipping blank lines, numbering them and asking again at a terminal.
  Generated sessions compare the whole output with a plain advisor's (src/model.tests), from a pipe
  and at a dumb terminal, under generated options and in units from 1e-300 to 1e300.
- Reading the options, and the line editor with its history. test/terminal.py tries Ctrl-C at a real
  pseudo-terminal, and needs Python 3.
- Step sizes beyond the ranges above.

## What's checked at run time
The options' ranges are checked when the program starts. Reading a susceptibility checks that its
digits, of which there are at most 30, fit the number that holds them, and would panic if they didn't.
So would the count of lines, if it ever reached 2^63.
