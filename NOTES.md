# Notes

## Open questions
- **What is a rise in susceptibility measured from?** SPEC.md speaks both of a jump after a heating
  and of the room-temperature value. A rise from either one, the room-temperature reading or the
  reading just before, stops the specimen. So a slow creep stops it, and so does a jump after a dip.
- **What is the fraction of, when the room-temperature susceptibility isn't positive?** A
  diamagnetic rock's is negative, so the fraction is taken of its size, without the sign. If it's
  exactly zero, any rise stops the specimen.
- **What are the lab's numbers?** SPEC.md gives none, so they're options, and the defaults are
  guesses at common practice.
- **Should a specimen stop when almost no magnetization remains?** SPEC.md doesn't say so, and it
  doesn't. The technician ends it.

## Rules that must always hold
1. Each proposed temperature is above the last one, and no more than the oven's maximum.
2. Each step is a whole number of degrees, between the lab's smallest and largest step.
3. A rise in susceptibility beyond the set fraction of the room-temperature value always stops the
   specimen.
4. A stopped specimen gets no further proposal, and no specimen is stopped without a reason.
5. The remaining fraction at each step is the length of that step's magnetization over the length
   of the first.
6. A line that the console refuses changes nothing.
7. Steps are small where the magnetization is falling fast, and larger where it's flat.
8. Until the session ends, every valid reading is accepted, however weak the rock.
9. The reason given for a stop is true: it names a rise that happened, and the lab's own limit.

## Other rules
- Susceptibilities are compared exactly, and a rise of exactly the limit is allowed. One with more
  than 12 digits before the point or 18 after it is refused, and never rounded. So is a
  `--max-rise` with more than 6 decimal places.
- A step that would pass the oven's maximum is cut short to reach it. If less than the smallest step
  is left, the specimen is finished, even a few degrees below the maximum.
- The first heating is the largest step, since no rate is known yet.
- The first magnetization can't be zero, or shorter than about 2.2e-308, where a float starts to lose
  digits. A reading whose length or remaining fraction is too large for a float is refused too.
- A remaining fraction may be above 1, and is reported so.
- After a refused line, the next line is taken for the same temperature, from a pipe or a file too.
  A blank line is refused, and so are commas, which could be decimal points.
- At a terminal, several readings in one paste count as one line, which is refused.
- With `TERM=dumb` there's no editor or history, and Ctrl-C drops the line but also ends a `tee` that
  lacks `-i`. If the readings come from a pipe or a file, Ctrl-C ends the program.
- An accepted reading can't be taken back, since that could restart a stopped specimen.
- The history of typed readings lasts for one session, and nothing is saved.
