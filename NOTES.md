# Notes

## Rules that must always hold
1. Each proposed temperature is above the last one and no more than the oven's maximum, by a whole
   number of degrees between the lab's smallest and largest step.
2. Steps are small where the magnetization is falling fast, and larger where it's flat, as far as
   rules 1 and 3 leave a choice.
3. A specimen that follows the proposals is never heated past a temperature that `--include` lists
   without being measured at it. If an edit of its record puts one out of reach, no proposal passes
   over it without the technician being told.
4. A specimen is stopped as altered exactly when its susceptibility is more than the limit above any
   earlier reading. The limit is the set fraction of the room-temperature value's size.
5. No specimen is stopped without a reason, and the reason is true. For alteration, it names a rise
   that happened, from the lowest reading, and the lab's own limit.
6. A stopped or finished specimen gets no further proposal, in this run or from its record, whatever
   the options and the input.
7. The remaining fraction at each step is the length of that step's magnetization over the length
   of the first.
8. Until the session ends, every valid reading is accepted, however weak the rock.
9. A refused line changes nothing, and input that was already waiting behind it never becomes a
   reading, or part of one. From a file or a pipe, nothing is recorded or proposed after it.
10. At a terminal, Ctrl-C itself never ends the session or loses an accepted reading.
11. With a record, every reading that got a reply is in the record, even if the program is killed.
12. Pausing and resuming an unedited record never changes a proposal or a stop.
13. A failure leaves the record as it was. If the disk won't let a failed save be taken back, the
    message says that the line may be left.

## Other rules
These are the ones that neither SPEC.md nor README.md gives.

### Readings
- Susceptibilities are compared exactly, and a rise of exactly the limit is allowed. One with more
  than 12 digits before the point or 18 after it is refused, and never rounded. So is a
  `--max-rise` with more than 6 decimal places.
- The lowest susceptibility goes by sign, so -14 is below -10, and it may be the room-temperature
  one.
- A negative room-temperature susceptibility, such as a diamagnetic rock's, sets the limit by its
  size. If it's zero, any rise stops the specimen.
- The first magnetization can't be zero, or shorter than about 2.2e-308, where a float starts to
  lose digits. A reading whose length or remaining fraction is too large for a float is refused too.
- Commas are refused, since they could be decimal points.
- The console can't take an accepted reading back, since that could restart a stopped specimen. Only
  an edit of the record between runs can.

### Steps
- A step that would pass the oven's maximum is cut short to reach it. If less than the smallest step
  is left, the specimen is finished, even a few degrees below the maximum. The last steps aren't
  planned to land on it, unless it's listed.
- With a narrow range of steps, a listed temperature can change a step several heatings ahead.
- A listed temperature is read as `--room` is, so `+0100` is 100.

### Input
- In a file or a pipe, a line is blank if it has only white space, including Unicode's and
  zero-width spaces. Lines after `done`, a stop or the oven's maximum are ignored, even bad ones.
- A last line with no line break counts, so input that's cut off inside its last number is read as
  it stands.
- In the editor, several readings in one marked paste count as one line, which is refused. A tab in
  a marked paste separates numbers.
- Even `done`, `pause`, Ctrl-C or Ctrl-D is thrown away if it waits behind a refused line.
- With `TERM=dumb` there's no editor or history, and a refused line is asked for again. There, and
  between the editor's prompts, Ctrl-C also drops lines that were typed ahead and not yet read.
- At a terminal, `kill -INT` is ignored, since it can't be told from Ctrl-C. If the readings come
  from a pipe or a file, either ends the program.

### The record
- Its settings are read as the command line's are, and compared by value, so 0.10 repeats 0.1.
  They're written in their shortest form.
- A record without a list refuses `--include`. Between runs, a list can be added or changed by hand.
- Blank lines may come before the settings, and a file with nothing else counts as empty. A last
  line with no line break is refused even if it's blank.
- It may have CR LF line ends and a byte-order mark, and its `done` may be in any case. Within a
  line, only ASCII white space separates words, as at the console.
- A specimen that was finished before its first reading resumes with `Finished by the technician.`
  in place of "Measure at room temperature".
- It has to be writable, even if its specimen is stopped or finished.
- Options that can't work together create no record. If a new record's settings can't be saved, an
  empty file may be left, which counts as a missing one.
- A record that's replaced during a run ends it at the next save, even if the new file is an exact
  copy. So may one that's only touched. `pause` saves nothing, so it doesn't notice.
- A run that's killed between a save and its reply leaves that reading in the record.
- A new record that's made through a link doesn't have its own folder synced, so it may not survive
  a power cut.
