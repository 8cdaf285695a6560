# Notes

## Open questions
- Should a blank line in the middle of an unmarked paste be skipped? It's refused, as any blank line
  at a terminal is, so the good readings after it are thrown away. A terminal that pastes CR LF makes
  one at every line's end, so only its first reading is taken.

## Rules that must always hold
1. Each proposed temperature is above the last one, and no more than the oven's maximum.
2. Each step is a whole number of degrees, between the lab's smallest and largest step.
3. A specimen is stopped as altered exactly when its susceptibility is more than the limit above any
   earlier reading, and the stop names the lowest. The limit is the set fraction of the
   room-temperature value's size.
4. A stopped specimen gets no further proposal, and no specimen is stopped without a reason.
5. The remaining fraction at each step is the length of that step's magnetization over the length
   of the first.
6. A line that the console refuses changes nothing.
7. Steps are small where the magnetization is falling fast, and larger where it's flat, as far as
   rules 2 and 15 leave a choice.
8. Until the session ends, every valid reading is accepted, however weak the rock.
9. The reason given for a stop is true: it names a rise that happened, and the lab's own limit.
10. From a file or a pipe, no reading is recorded and no temperature is proposed after a refused
    line.
11. With a record, every reading that got a reply is in the record, even if the program is killed.
12. Pausing and resuming an unedited record never changes a proposal or a stop.
13. No option or input gets another proposal for a specimen whose record shows it stopped or
    finished.
14. A failure leaves the record as it was. If the disk won't let a failed save be taken back, the
    message says that the line may be left.
15. A specimen that follows the proposals is never heated past a temperature that `--include` lists
    without being measured at it.
16. Input that was already waiting behind a refused line never becomes a reading, or part of one.
17. No proposal passes over a listed temperature without the technician being told.
18. At a terminal, Ctrl-C itself never ends the session or loses an accepted reading.

## Other rules
- Susceptibilities are compared exactly, and a rise of exactly the limit is allowed. One with more
  than 12 digits before the point or 18 after it is refused, and never rounded. So is a
  `--max-rise` with more than 6 decimal places.
- The lowest susceptibility goes by sign, so -14 is below -10, and it may be the room-temperature one.
  Of several equal ones, a stop names the earliest.
- A negative room-temperature susceptibility, such as a diamagnetic rock's, sets the limit by its size.
  If it's zero, any rise stops the specimen.
- A nearly demagnetized specimen goes on until the technician ends it.
- A step that would pass the oven's maximum is cut short to reach it. If less than the smallest step
  is left, the specimen is finished, even a few degrees below the maximum. The last steps aren't
  planned to land on it, unless it's listed.
- The usual first heating is the largest step, since no rate is known yet.
- The usual step is changed only if it would pass a listed temperature, or leave a gap to one that no
  allowed steps add up to. It then becomes the longest shorter step that does neither, or if there's
  none, the shortest longer one. With a narrow range of steps, that can be several steps ahead.
- A list is refused unless allowed steps can lead from the room's temperature to each one in turn.
- A listed temperature is read as `--room` is, so `+0100` is 100.
- A list is one of the record's settings, written last, as in `--max-rise 0.2 --include 540,560`. A
  record without one refuses `--include`. Between runs it can be added or changed by hand.
- The first magnetization can't be zero, or shorter than about 2.2e-308, where a float starts to lose
  digits. A reading whose length or remaining fraction is too large for a float is refused too.
- A remaining fraction may be above 1, and is reported so.
- At a terminal, with or without the editor and wherever the output goes, a refused line can be typed
  again for the same temperature. A blank line is refused there.
- In a file or a pipe, a line is blank if it has only white space, including Unicode's and zero-width
  spaces. Lines after `done`, a stop or the oven's maximum are ignored, even bad ones.
- Commas are refused, since they could be decimal points. A last line with no line break counts, so a
  file that's cut off inside its last number is read as it stands.
- In the editor, several readings in one marked paste count as one line, which is refused. A tab in a
  marked paste separates numbers, but the Tab key types nothing.
- Anything that waits behind a refused line is thrown away, even `done`, Ctrl-C or Ctrl-D.
- With `TERM=dumb` there's no editor or history. There, and between the editor's prompts, Ctrl-C also
  drops lines that were typed ahead and not yet read.
- At a terminal, `kill -INT` is ignored, since it can't be told from Ctrl-C. If the readings come from
  a pipe or a file, either ends the program.
- The console can't take an accepted reading back, since that could restart a stopped specimen. Only
  an edit of the record between runs can.
- The history of typed readings lasts for one run, and isn't restored from a record.
- Without `--record`, `pause` is refused like any other word.
- A record's settings are read as the command line's are, and compared by value, so 0.10 repeats 0.1.
  They're written in their shortest form.
- Blank lines may come before the settings, and a file with nothing else counts as empty. A last line
  with no line break is refused even if it's blank.
- A record may have CR LF line ends and a byte-order mark, and its `done` may be in any case. Within
  a line, only ASCII white space separates words, as at the console.
- A specimen that was finished before its first reading resumes with `Finished by the technician.` in
  place of "Measure at room temperature".
- A record has to be writable, even if its specimen is stopped or finished.
- Options that can't work together create no record. If a new record's settings can't be saved, an
  empty file may be left, which counts as a missing one.
- A record that's replaced during a run ends it at the next save, even if the new file is an exact
  copy. So may one that's only touched. `pause` saves nothing, so it doesn't notice.
- A run that's killed between a save and its reply leaves that reading in the record.
