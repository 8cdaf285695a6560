# Next Heating Step Advisor

A console for the thermal demagnetization of one rock specimen. It proposes each temperature, takes
the reading made after that heating, and stops the specimen when a rise in susceptibility shows that
new magnetic minerals are forming.

## Running it
Build it with `stet build`, and run `tmp/main`. Type each reading as `x y z susceptibility`, in any
units as long as they stay the same. Numbers such as `2.4e-6` are fine.

    $ tmp/main
    Steps are 10 to 50 °C, up to 700 °C. Susceptibility may rise by at most 20%.
    Type each reading as x y z susceptibility, or type done to finish.
    Measure at room temperature, 20 °C.
    > 6 0 8 100
    20 °C: remaining 1.0000, susceptibility 100
    Heat to 70 °C, cool, and measure.
    > 5.9 0 7.9 101
    70 °C: remaining 0.9860, susceptibility 101
    Heat to 120 °C, cool, and measure.
    > 5.3 0 7.1 104
    120 °C: remaining 0.8860, susceptibility 104
    Heat to 145 °C, cool, and measure.
    > 5 0 6.6 131
    145 °C: remaining 0.8280, susceptibility 131
    STOP: new magnetic minerals are forming. Don't heat this specimen again.
    Susceptibility rose from 100 at 20 °C to 131 at 145 °C.
    That rise is more than 20% of the room-temperature value, 100.

| Option | Default | Meaning |
|-|-|-|
| `--room` | 20 | the temperature of the first reading, in °C, from 0 up |
| `--oven-max` | 700 | the oven's maximum |
| `--min-step`, `--max-step` | 10, 50 | the smallest and largest step |
| `--max-rise` | 0.2 | the allowed rise in susceptibility, as a fraction (0 to 1) of the first |

Each step aims to change the magnetization by 5% of its first length, going by the last step's rate.
The change is the vector difference, so a swing in direction shortens the step too.

At a terminal, a bad line stays in place to be mended, Up recalls earlier readings, Ctrl-C drops the
line and Ctrl-D finishes. Readings can also come from a pipe or a file, one to a line. The same
options and readings always give the same proposals, so to resume a specimen, enter its readings
again. The exit code is 0 however the specimen ends, and 2 for a bad option or unreadable input.

## What's proved
For any settings and any readings:
- Each proposed temperature is above the last and no more than the oven's maximum, by a whole number
  of degrees between the smallest and largest step.
- A specimen is stopped as altered exactly when its susceptibility has risen by more than the limit,
  from the room-temperature reading or from the previous one. The advisor stops it otherwise only
  when the smallest step would pass the oven's maximum.
- A stopped specimen takes no more readings and gets no further proposal.
- Each step's remaining fraction is its length over the first one's, in floating point. Working out
  a length is only tested.
- A refused line changes nothing.

## What's only tested
Reading the typed numbers, the printed text, the line editor, and that a faster fall never gets a
larger step. Generated sessions check the temperatures, stops and fractions as they're printed. The
options' ranges are checked when the program starts.
