# Reviews

## 2027-01-07, at 8ec441b
One bug, at a terminal without the editor. None was found in the steps, the stop or the record.

### Bug: with `TERM=dumb`, a typo in a paste shifts the later readings and hides a stop
**Input.** At a terminal, run `TERM=dumb tmp/main --record a.txt` with no a.txt, and paste these three
lines at once:

    6 0 8 100
    5.9 0 7,9 150
    5.3 0 7.1 104

**Right answer.** The paste is refused, and nothing is saved. NOTES.md says "At a terminal, several
readings in one paste count as one line, which is refused", and with `TERM=xterm` it is. At the least,
no advice should follow the bad line: the third reading was made at 120 °C, and the second shows that
the specimen has altered.

**What it did.** It took the first line, refused the second, and at once took the third in its place:

    Not accepted: z has to be a number, such as -1.5 or 2.4e-6.
    Type the reading for 70 °C again.
    70 °C: remaining 0.8860, susceptibility 104
    Heat to 92 °C, cool, and measure.

a.txt then holds `70 5.3 0 7.1 104`, and a later run proposes 92 °C with no sign of the refusal. The
replies are the same without `--record`. It's the harm that e4ddade mended for files and pipes.

### For the owner to decide
Each of these could hurt a user, though it may be meant. All but the last were seen.
1. **A listed temperature can be dropped without a word.** With `--include 100,150` and a record
   corrected to 20, 70 and 95 °C, the opening says `Steps include 100, 150 °C.` and the proposal is
   140 °C. So is 75 °C dropped if it's added by hand to a record that's at 70 °C. (Open in NOTES.md.)
2. **A second `--include` replaces the first.** With `--include 540 --include 580`, a flat specimen
   goes from 520 to 570 °C. Only the opening line shows that 540 is gone.
3. **Input that's cut off inside its last number is taken, and now saved too.** `6 0 8 131`, cut to
   `6 0 8 13`, gets another heating in place of a stop. You settled this before there was a record,
   which refuses such a line of its own. With `TERM=dumb`, Ctrl-D twice in mid-line does the same.
4. **One slip can stop a good specimen.** Susceptibilities of 100, 10 (for 100) and 101 end in "Don't
   heat this specimen again". Only an edit of a record undoes it. (Settled earlier.)
5. **Readings that are fed in twice count twice,** at later temperatures. README.md warns of it.
6. **With output to a full disk, piped readings are all saved and none gets a reply.** The exit code
   is 101, which README.md doesn't list. Running the command again then leads to case 5.
7. **Under `| tee log`, Ctrl-C within about 50 ms of Enter ends `tee`,** even with the editor. The
   next reading then ends the run with no reply, and without a record the session is lost.
8. **A listed temperature can change a step that wouldn't pass it.** `--include 75` starts with 65 °C,
   and in a steep fall `--include 89` goes from 70 to 89 °C in place of 80. (Open in NOTES.md.)
9. **A failed sync, a kill and a power cut together can lose a reading that got a reply,** as README.md
   says. This couldn't be tried here.

### What was tried
- 3,000 generated runs against a separate model in Python, with narrow and wide ranges of steps, lists,
  and negative and zero susceptibilities. 369 were also paused at a random line and resumed. All agreed.
- Odd numbers and options: nan, huge exponents, the largest Int, Unicode's spaces and minus sign, CR
  line ends, a byte-order mark, and a line of 100 MB.
- Records reached through hard, soft and dangling links, doubled, edited, fed to the program or used as
  its output. A device, a pipe or a folder as the record, and closed or full standard streams.
- A real pseudo-terminal, with and without the editor: pasting, typing ahead, history, Ctrl-C held
  down, Ctrl-D, Ctrl-Z, a hangup in mid-line, a window two columns wide, and five idle minutes.

## 2027-01-07, second review, at a66962b
Two bugs, both in the use of the line editor, and both need unusual conditions. None was found in the
steps, the stop or the record. The code is as it was in the review above, so that bug is still open.

### Bug 1: in a paste that the terminal doesn't mark, a refused line is joined to the next and saved
**Input.** In tmux, run `tmp/main --record a.txt` with no a.txt. Paste these lines by
`tmux paste-buffer`, without `-p`, so that they arrive as from a terminal with no bracketed paste. The
dash stands for a reading that's missing:

    6 0 8 100
    -
    5.3 0 7.1 104

**Right answer.** The paste is refused and nothing is saved, as NOTES.md says, and as happens with
`-p`. At the least, no reading should be saved that's on none of the lines.

**What it did.** It took the first line, joined the other two, and left no refusal on the screen:

    > -5.3 0 7.1 104
    70 °C: remaining 0.8860, susceptibility 104
    Heat to 80 °C, cool, and measure.

a.txt then holds `70 -5.3 0 7.1 104`, which is the 120 °C reading at 70 °C, with the sign of x
reversed. So the editor doesn't always prevent the first review's harm. That review's own paste does
stop at its bad line here, since the joined line has seven words.

Such a paste also loses its tabs, though NOTES.md says that a pasted tab separates numbers. `6 0 8 100`
with tabs for spaces becomes `608100`, and is refused.

### Bug 2: Ctrl-C just as the prompt opens ends the program, and loses the session
**Input.** At a pseudo-terminal with `TERM=xterm`, run `tmp/main` and enter `6 0 8 100`. Then send
Ctrl-C repeatedly, with random gaps of 0 to 2 ms, as a slow connection might bunch a held key.

**Right answer.** The session goes on, and still awaits 70 °C. README.md says that Ctrl-C drops the
line, and 3d87796 was meant to keep the session whenever it's pressed.

**What it did.** It printed `advisor: the question was interrupted`, and died of SIGINT. Without a
record, every reading has to be typed again. With one, nothing that got a reply was lost.

It's a race, with a window of about a millisecond:
- The input above ended 3 of 3 runs, within 62 presses. Two presses 0.3 ms apart ended 3 of 12.
- One press can do it. With `tmp/main > log`, 2 of 400 presses made 45 to 60 ms after Enter did. With a
  record whose sync took 100 ms, so did 2 of 400 made 95 to 110 ms after Enter.
- A key held at 30 presses a second never did, even on a busy machine. Nor did any with `TERM=dumb`.

### For the owner to decide
These go on from the nine above.

10. **A failed save withholds a stop.** With a record at 20 °C and susceptibility 100, `touch` the file
    during a run, and type `6 0 8 131`. The run ends with "it was edited, replaced or removed", and no
    STOP. The next run says `Heat to 70 °C`, for a specimen that has altered. You asked for no reply
    after a failed save, and typing the reading again does stop it.
11. **A new record that's made through a link may not survive a power cut.** With x/link pointing to a
    missing y/real, `--record x/link` syncs the file and the folder x, but never y, which holds the new
    name. That was seen in the system calls. The loss itself couldn't be tried, and depends on the file
    system.

### What was tried
- The real screen in tmux: resizing with a refused line showing, `bg` and `fg`, and Ctrl-Z under `tee`.
- At a pseudo-terminal: marked and unmarked pastes, pasted columns and control characters, history
  search, Esc, the keypad's Enter, signals, no `TERM`, no controlling terminal, and input from a second
  terminal.
- Faults put into the built program's system calls: a failed sync at each point, a failed take-back, a
  full disk, no locks, and a sync that takes 70 s. Each left the record as README.md says.
- Six runs racing to create one record, 150 times. A record that's linked, copied, renamed or given a
  new mode during a run. Input a byte at a time, and output that's blocked for 75 s.
- 3,000 runs with rises exactly at the limit or 1e-18 above it, and numbers in odd spellings, against
  exact arithmetic. Each was resumed from its record too. All agreed.
- Odd names for a record, and options in place of values in its settings line.
- The same fall in six units. A step that's exactly between two degrees can go either way: 10 to 8
  gets 83 °C, and 10e-6 to 8e-6 gets 82 °C. README.md allows for that rounding.
