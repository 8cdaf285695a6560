# Next Heating Step Advisor

A console for the thermal demagnetization of one rock specimen. It proposes each temperature, takes
the reading made after that heating, and stops the specimen when a rise in susceptibility shows that
new magnetic minerals are forming.

## Running it
Build it with `stet build`, and run `tmp/main`. Type each reading as `x y z susceptibility`, in any
units as long as they stay the same. Numbers such as `2.4e-6` are fine.

    $ tmp/main
    Steps are 10 to 50 °C, up to 700 °C. Susceptibility may rise by at most 20%.
    Type each reading as x y z susceptibility, or type done to finish.
    Measure at room temperature, 20 °C.
    > 6 0 8 100
    20 °C: remaining 1.0000, susceptibility 100
    Heat to 70 °C, cool, and measure.
    > 5.9 0 7.9 101
    70 °C: remaining 0.9860, susceptibility 101
    Heat to 120 °C, cool, and measure.
    > 5.3 0 7.1 104
    120 °C: remaining 0.8860, susceptibility 104
    Heat to 145 °C, cool, and measure.
    > 5 0 6.6 131
    145 °C: remaining 0.8280, susceptibility 131
    STOP: new magnetic minerals are forming. Don't heat this specimen again.
    Susceptibility rose from 100 at 20 °C to 131 at 145 °C.
    That rise is more than 20% of the room-temperature value, 100.

| Option | Default | Meaning |
|-|-|-|
| `--room` | 20 | the temperature of the first reading, in °C, from 0 up |
| `--oven-max` | 700 | the oven's maximum |
| `--min-step`, `--max-step` | 10, 50 | the smallest and largest step |
| `--max-rise` | 0.2 | the allowed rise in susceptibility, as a fraction (0 to 1) of the first |
| `--include` | | temperatures that the steps must include, such as `540,560,580` |
| `--record` | | a file that keeps the specimen's record, so that it can be resumed |

Each step aims to change the magnetization by 5% of its first length, going by the last step's rate.
The change is the vector difference, so a swing in direction shortens the step too. A rise in
susceptibility counts from the lowest reading so far, however many steps it takes.

At a terminal, a bad line stays in place to be mended, Up recalls this run's readings, Ctrl-C drops the
line, and Ctrl-D on an empty line finishes, or with a record pauses. `tmp/main | tee log` keeps a copy
of the replies. Give it `-i`, since Ctrl-C can end a `tee` without that, and the session with it.

When a line is refused at a terminal, whatever was pasted or typed ahead after it is thrown away, and
the refusal adds `The input after it was thrown away.` The lines before it stay accepted. Input that
comes after a gap of 50 ms can't be told from fresh typing, so **a paste that trickles in,** as over a
slow connection, can still put a later line in the refused one's place. With the editor, a tab in a
paste that the terminal doesn't mark counts as the Tab key, which types nothing.

A blank line is refused at a terminal, even in an unmarked paste, since it may stand for a missing
reading. A terminal that pastes CR LF line ends makes one after every line, so only the first reading
of such a paste is taken, and the rest is thrown away.

Readings can also come from a pipe or a file, one to a line. Blank lines are skipped there, and the
first refused line ends the run, with `advisor: line N: REASON.` on standard error. Lines count from
1, blank ones included. The exit code is 0 however the specimen ends or pauses, and 2 for a bad
option, unreadable input, a refused line in a pipe or a file, or a failure of the record. If the
output can't be written, as on a full disk, piped readings are still saved, and the exit code is 101.

## Naming temperatures
With `--include 540,560,580`, the specimen gets a heating at each of those temperatures, unless it's
stopped or finished first. They're whole °C in rising order, with commas and no spaces between them,
above the room's temperature and no more than the oven's maximum. The opening repeats them, as in
`Steps include 540, 560, 580 °C.` Give one list: a second `--include` is a bad option, even if it's
the same. For the other options, the last value counts.

A step that would pass one is cut short to land on it, and the next goes by the degrees that were
really heated. Every step still lies between the smallest and the largest, so:
- A step may be changed to leave room. With `--include 75`, the first heating is to 65 °C, since 70
  would leave a step of 5. A step is only lengthened if no shorter one would do, as from 70 to 85 °C
  in place of 80.
- A list that such steps can't follow is a bad option. For `100,105`, give `--min-step 5` too.

## Keeping a record
With `--record FILE`, the settings and each accepted reading are saved before the reply is printed:

    settings --room 20 --oven-max 700 --min-step 10 --max-step 50 --max-rise 0.2
    20 6 0 8 100
    70 5.9 0 7.9 101

An `--include` list is one of the settings, and goes at the end of their line.

Type `pause`, or end the input, to go on later. `done` finishes the specimen for good. To resume, run
it with the same `--record`: it lists the readings so far, and then the last one's advice. The
record's settings apply, and an option with any other value is refused. A stopped or finished
specimen is only shown.

**After a refused line in a pipe or a file, feed in only the rest,** starting with that line, mended.
The readings before it are saved already, and would be taken again for later temperatures. After a
kill or a failed save, resume with no input first, to see which reading is next.

Between runs you can correct the record by hand. Each reading counts at the temperature on its line,
and the advice is worked out afresh. A listed temperature that has no reading, and that allowed steps
can't reach from the last one, is passed over for the next. Each run that resumes with a proposal says
so just before it, as in `Listed but out of reach: 60, 100 °C.`

Blank lines and extra white space are allowed. The record is refused, with
`advisor: FILE: line N: REASON.`, at the first of these:
- a first line that isn't five valid settings, in the order above, and perhaps a usable `--include`
- a line that's neither `done` nor a whole temperature and a reading that the console would accept
- a first temperature that isn't the room's, or a later one that isn't a step that the lab allows
- a line after `done`, a stop or the oven's maximum
- a last line with no line break, since a crash may have cut it short. Check its numbers before you
  add one.

A run ends with `advisor: FILE: REASON.` if an option disagrees with the record, the file can't be
read or written, or another run has it open. So it does at the next save, with no reply to that line,
if the record was edited, replaced or removed meanwhile. A failed save therefore withholds a stop,
until that reading is typed again.

## What's proved
The proofs start from the numbers that were read and the lengths worked out from them, and stop at
the decision. They don't cover the text that's printed about it, the text of a record, or a crash
inside a library.

For any settings and any typed lines:
- Each proposed temperature is above the last and no more than the oven's maximum, by a whole number
  of degrees between the smallest and largest step.
- A specimen is stopped as altered exactly when its susceptibility is more than the limit above any
  earlier reading. The stop names the lowest reading, or the earliest of several equal ones.
- The advisor stops it otherwise only when the smallest step would pass the oven's maximum.
- A stopped specimen takes no more readings and gets no further proposal, and nor does one that the
  technician has finished.
- Each step's remaining fraction is its length over the first one's, in floating point.
- Until the session ends, a line other than `pause` is accepted exactly when it's `done`, or four
  readable numbers within a float's limits (NOTES.md). The line editor's check gives the same answer.
- No magnetization is refused as too weak or too strong, if the first one's length is from 1e-25 to
  1e25 and each later one's is at most 1e25.
- An accepted reading counts as it was read, at the temperature that was asked for. A refused
  line changes nothing.
- Once a line from a file or a pipe is refused, no other line is read, no more replies are printed,
  and the exit code is 2.
- At a terminal, no line is read after a `Not accepted` until the step that throws away waiting input
  has run. That it gets all of that input, and that the editor does the same, is only tested.
- The program's own arithmetic and indexes can't crash it, apart from the run-time checks below.

The *usual step* is the one that the magnetization calls for:
- It's the step that's proposed, unless the oven's maximum or a listed temperature changes it.
- It's the largest step for the first heating, and after a measured change of zero.
- Otherwise it's the allowed step that comes nearest to a change of 5% at the last step's rate, to
  within rounding. So a flat stretch gets the largest step, and a steep one the smallest.
- All else being equal, a larger change never gets a larger step, with or without a list.

The last two are proved for a `--max-step` of up to 10,000, and a measured change of up to 1e30 times
the first length.

With `--include`:
- If every heating has followed its proposal, nothing above a listed temperature is proposed until the
  specimen has been measured there, and the oven's maximum can't finish it before then.
- After a record is corrected or its list is edited, that still holds for each listed temperature that
  isn't found to be out of reach. Those that are found are exactly the ones that have no reading, and
  that allowed steps can't reach from the last. Printing them is only tested.
- The usual step is kept unless it would pass a listed temperature that's within reach, or put one
  out of reach. It then becomes the longest shorter step that does neither, or else the shortest
  longer one. This holds after a correction too.
- The numbers of a list are accepted exactly when allowed steps lead from the room's temperature to
  each in turn, within the oven's maximum. Reading them from the text is only tested.

With a record:
- A line only gets its reply once its entry has been written to the record and synced. A refused line
  isn't saved, and after a failed save nothing is read and no reply is printed.
- A reading that's read back is taken exactly when the console would take it and the lab allows its
  temperature, and it counts at that temperature, even a corrected one.
- The same settings and the same steps always give the same proposal or stop.
- A run goes on only if each option that's given has its recorded value, and no option changes what
  was read back. If the specimen is read back as stopped or finished, no input is read and nothing is
  saved.

Writing an entry's text and reading the record back are only tested. So it isn't proved that resuming
brings back the settings, every reading and `done`, or that a bad line gets the record refused.

## What's only tested
- Working out a length, and the difference of two magnetizations.
- Reading a susceptibility's digits, and so which ones count as readable.
- The printed text, including the reason for a stop, and the rest of the loop that reads lines and
  prints replies, such as skipping blank lines, numbering them and asking again at a terminal.
  Generated sessions compare the whole output with a plain advisor's (src/model.tests), from a pipe
  and at a dumb terminal, under generated options and in units from 1e-300 to 1e300.
- Throwing away what waits behind a refused line at a terminal. Generated pastes try it with and
  without the editor, and test/terminal.py at a real pseudo-terminal.
- Reading the options, including the refusal of a second list, and the line editor with its history.
- That Ctrl-C never ends a session at a terminal. Generated sessions get it at any moment, and
  test/terminal.py, which needs Python 3, tries it at a real pseudo-terminal.
- Step sizes beyond the ranges above. A difference above 1.8e308 overflows a float, and gets the
  smallest step.
- Pausing, and writing and reading the record's text. Generated sessions of several days, with
  corrected temperatures, compare each day's output and record with the plain advisor's.
- Keeping a second run out, noticing an edit, and taking a failed save back. test/record.py tries
  these in a real folder.
- That what got a reply survives kills, disk errors and power cuts, with any two of those kinds
  together. All three can lose a line: one whose sync failed just before a kill looks saved to the next
  run, until the power fails.

## What's checked at run time
The options' ranges are checked when the program starts. Reading a susceptibility checks that its
digits, of which there are at most 30, fit the number that holds them, and would panic if they didn't.
So would the count of lines, if it ever reached 2^63.
