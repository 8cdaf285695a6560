# Next Heating Step Advisor

This program helps a technician in a paleomagnetism lab to demagnetize one rock specimen by heating
it in steps. It proposes a temperature, and you heat the specimen, cool it, measure it and type the
reading. It then proposes the next temperature. If the susceptibility rises too far, new magnetic
minerals are forming, so it stops the specimen and says why.

## Running it
Build the program with `stet build`, and run `tmp/main` at a terminal. After each `>`, type the
three components of the magnetization and then the susceptibility. Any units will do, as long as
they stay the same, and numbers such as `2.4e-6` are fine.

    $ tmp/main
    Steps are 10 to 50 °C, up to 700 °C. Susceptibility may rise by at most 20%.
    Type each reading as x y z susceptibility, or type done to finish.
    Measure at room temperature, 20 °C.
    > 6 0 8 100
    20 °C: remaining 1.0000, susceptibility 100
    Heat to 70 °C, cool, and measure.
    > 5.9 0 7.9 101
    70 °C: remaining 0.9860, susceptibility 101
    Heat to 120 °C, cool, and measure.
    > 5.3 0 7.1 104
    120 °C: remaining 0.8860, susceptibility 104
    Heat to 145 °C, cool, and measure.
    > 5 0 6.6 131
    145 °C: remaining 0.8280, susceptibility 131
    STOP: new magnetic minerals are forming. Don't heat this specimen again.
    Susceptibility rose from 100 at 20 °C to 131 at 145 °C.
    That rise is more than 20% of the room-temperature value, 100.

"Remaining" is the length of the magnetization over its first length, so it can be above 1. Each
step aims to change the magnetization by 5% of its first length, going by the last step's rate. The
change is the vector difference, so a swing in direction shortens the step too. A rise in
susceptibility counts from the lowest reading so far, however many steps it takes.

The session goes on until the specimen is stopped, the oven can't go a step higher, or you type
`done` or press Ctrl-D on an empty line. A line that's refused stays in place for you to mend. Up
recalls the readings that you've typed in this run, and Ctrl-C drops the line.

| Option | Default | Meaning |
|-|-|-|
| `--room` | 20 | the temperature of the first reading, in °C, from 0 up |
| `--oven-max` | 700 | the oven's maximum |
| `--min-step`, `--max-step` | 10, 50 | the smallest and largest step |
| `--max-rise` | 0.2 | the allowed rise in susceptibility, as a fraction (0 to 1) of the first |
| `--include` | | temperatures that the steps must include, such as `540,560,580` |
| `--record` | | a file that keeps the specimen's record, so that it can be resumed |

### Naming temperatures
With `--include 540,560,580`, the specimen gets a heating at each of those temperatures, unless it's
stopped or finished first. Give whole °C in rising order, with commas and no spaces between them,
above the room's temperature and no more than the oven's maximum. The opening repeats them, as in
`Steps include 540, 560, 580 °C.`

A step that would pass one of them is cut short to land on it. Every step still lies between the
smallest and the largest, so an earlier one may be changed to leave room. With `--include 75`, the
first heating is to 65 °C, since 70 would leave a step of 5. A list that such steps can't follow is
refused, so for `100,105`, give `--min-step 5` too.

### Keeping a record
With `--record FILE`, the settings and each accepted reading are saved before the reply is printed:

    settings --room 20 --oven-max 700 --min-step 10 --max-step 50 --max-rise 0.2
    20 6 0 8 100
    70 5.9 0 7.9 101

With a record, and only then, you can type `pause` to go on later. Ctrl-D then pauses too, while
`done` finishes the specimen for good. To resume, run the program with the same `--record`. It lists
the readings so far, and then gives the last one's advice. The record's settings apply, and an
option with any other value is refused. A stopped or finished specimen is only shown.

Between runs, you can correct the record by hand. Each reading counts at the temperature on its
line, and the advice is worked out afresh.

### Reading from a file or a pipe
Readings can also come from a file or a pipe, one to a line, and blank lines are skipped. The end of
the input finishes the specimen, or pauses it if there's a record. The first refused line ends the
run, with `advisor: line N: REASON.` on standard error. Lines count from 1, blank ones included.

**With a record, feed in only the rest after a refused line,** starting with that line, mended. The
readings before it are saved already, and would be taken again for later temperatures.

## What's proved
Stet's prover has checked these rules for any settings and any typed lines. The proofs start from
the numbers that were read and the lengths worked out from them, and stop at the decision. They
don't cover the text that's printed about it, the text of a record, or a crash inside a library.

### Temperatures
- Each proposed temperature is above the last and no more than the oven's maximum, by a whole number
  of degrees between the smallest and largest step.
- The proposal is the *usual step*, which is the one that the magnetization calls for, unless the
  oven's maximum or a listed temperature changes it.
- The usual step is the largest one for the first heating, and after a measured change of zero.
- Otherwise it's the allowed step that comes nearest to a change of 5% at the last step's rate, to
  within rounding. All else being equal, a larger change never gets a larger step, with or without a
  list. These two rules are proved for a `--max-step` of up to 10,000, and a measured change of up
  to 1e30 times the first length.

### Stops
- A specimen is stopped as altered exactly when its susceptibility is more than the limit above any
  earlier reading. The stop names the lowest reading, or the earliest of several equal ones.
- The advisor stops it otherwise only when the smallest step would pass the oven's maximum.
- A specimen that's stopped or finished takes no more readings, and gets no further proposal.

### Readings
- Until the session ends, a line other than `pause` is accepted exactly when it's `done`, or four
  readable numbers within a float's limits (NOTES.md). The line editor's check gives the same
  answer.
- No magnetization is refused as too weak or too strong, if the first one's length is from 1e-25 to
  1e25 and each later one's is at most 1e25.
- An accepted reading counts as it was read, at the temperature that was asked for. Its remaining
  fraction is its length over the first one's, in floating point.

### Refused lines
- A refused line changes nothing, and isn't saved.
- Once a line from a file or a pipe is refused, no other line is read, no more replies are printed,
  and the exit code is 2.
- At a terminal, no line is read after a `Not accepted` until the step that throws away waiting
  input has run.

### Listed temperatures
- The numbers of a list are accepted exactly when allowed steps lead from the room's temperature to
  each in turn, within the oven's maximum.
- If every heating has followed its proposal, nothing above a listed temperature is proposed until
  the specimen has been measured there, and the oven's maximum can't finish it before then.
- After an edit of the record, that still holds for each listed temperature that isn't found to be
  out of reach. Those that are found are exactly the ones that have no reading, and that allowed
  steps can't reach from the last.
- The usual step is kept unless it would pass a listed temperature that's within reach, or put one
  out of reach. It then becomes the longest shorter step that does neither, or else the shortest
  longer one.

### Records
- A line only gets its reply once its entry has been written to the record and synced. After a
  failed save, nothing is read and no reply is printed.
- A reading that's read back is taken exactly when the console would take it and the lab allows its
  temperature. It counts at that temperature, even a corrected one.
- The same settings and the same steps always give the same proposal or stop.
- A run goes on only if each option that's given has its recorded value, and no option changes what
  was read back.
- If the specimen is read back as stopped or finished, no input is read and nothing is saved.

### Crashes
`stet release` also proves that the program's own arithmetic and indexes can't crash it, apart from
two checks that are made at run time. It would panic if a susceptibility's digits, of which there
are at most 30, didn't fit the number that holds them, or if the count of lines reached 2^63. The
options' ranges are checked when the program starts.

## What's only tested
- **The numbers.** Tests cover working out a length and the difference of two magnetizations, and
  reading a susceptibility's digits, which decides which ones count as readable. They also cover
  step sizes beyond the proved ranges. A difference above 1.8e308 overflows, and gets the smallest
  step.
- **The conversation.** The printed text is only tested, including the reason for a stop and the
  temperatures that are named as out of reach. So is the rest of the loop that reads lines and
  prints replies, such as skipping blank lines, numbering them, pausing and asking again. Generated
  sessions compare the whole output with a plain advisor's, from a pipe and at a dumb terminal,
  under generated options and in units from 1e-300 to 1e300.
- **The options.** Tests cover reading them, including a list's text and the refusal of a second
  list.
- **The terminal.** Tests cover the line editor and its history. They check that all the input
  behind a refused line is thrown away, with the editor and without it, and that Ctrl-C never ends a
  session. Those two are tried in generated sessions and at a real pseudo-terminal.
- **The record's text.** It isn't proved that resuming brings back the settings, every reading and
  `done`, or that a bad line gets the record refused. Generated sessions of several days, with
  corrected temperatures, compare each day's output and record with the plain advisor's.
- **The record's file.** Keeping a second run out, noticing an edit and taking a failed save back
  are tried in a real folder. Simulations check that what got a reply survives kills, disk errors
  and power cuts, with any two of those kinds together.

## Limits and details
NOTES.md has the finer rules that aren't given here.

### Options and exit codes
- A second `--include` is a bad option, even if it's the same. For the other options, the last value
  counts.
- The step after a shortened one goes by the degrees that were really heated.
- The exit code is 0 however the specimen ends or pauses. It's 2 for a bad option, unreadable input,
  a refused line in a file or a pipe, or a failure of the record.
- If the output can't be written, as on a full disk, piped readings are still saved, and the exit
  code is 101.

### Pasting at a terminal
- When a line is refused, whatever was pasted or typed ahead after it is thrown away, and the
  refusal adds `The input after it was thrown away.` The lines before it stay accepted.
- Input that comes after a gap of 50 ms can't be told from fresh typing. So **a paste that trickles
  in,** as over a slow connection, can still put a later line in the refused one's place.
- Some terminals don't mark a paste, so that it arrives as if it were typed. A blank line is refused
  there, as it always is at a terminal, since it may stand for a missing reading. CR LF line ends
  make a blank line after every reading, so only the first reading of such a paste is taken.
- In the editor, a tab in an unmarked paste counts as the Tab key, which types nothing.

### Keeping a copy of the replies
`tmp/main | tee -i log` keeps a copy of the replies. Without `-i`, Ctrl-C can end `tee`, and the
session with it.

### Editing a record
An `--include` list is one of the settings, and goes at the end of their line. A listed temperature
that has no reading, and that allowed steps can't reach from the last one, is passed over for the
next. Each run that resumes with a proposal says so just before it, as in
`Listed but out of reach: 60, 100 °C.`

Blank lines and extra white space are allowed. The record is refused, with
`advisor: FILE: line N: REASON.`, at the first of these:
- a first line that isn't five valid settings, in the order above, and perhaps a usable `--include`
- a line that's neither `done` nor a whole temperature and a reading that the console would accept
- a first temperature that isn't the room's, or a later one that isn't a step that the lab allows
- a line after `done`, a stop or the oven's maximum
- a last line with no line break, since a crash may have cut it short. Check its numbers before you
  add one.

### When a record fails
- A run ends with `advisor: FILE: REASON.` if an option disagrees with the record, the file can't be
  read or written, or another run has it open. It also ends at the next save if the record was
  edited, replaced or removed meanwhile.
- A line whose save fails gets no reply. So **a failed save withholds a stop,** until that reading
  is typed again. After a failed save or a kill, resume with no input first, to see which reading is
  next.
- A disk error, a kill and a power cut together can lose a line. One whose sync failed just before a
  kill looks saved to the next run, until the power fails.

## Working on it
`stet prove --thorough` checks the proofs, and `stet test --thorough --scripts` runs all of the
tests.

The program starts in src/main.stet, and each module's first line says what it's for. A module's own
tests are beside it. The tests in src/end_to_end/ run the whole program on a simulated machine, with
a file for each topic, and src/model.tests is the plain advisor that they compare it with. The
scripts in test/ try the built program, and two of them need Python 3.
