# Reviews

## 2027-01-07, at 8ec441b
One bug, at a terminal without the editor. None was found in the steps, the stop or the record.

### Bug: with `TERM=dumb`, a typo in a paste shifts the later readings and hides a stop
**Input.** At a terminal, run `TERM=dumb tmp/main --record a.txt` with no a.txt, and paste these three
lines at once:

    6 0 8 100
    5.9 0 7,9 150
    5.3 0 7.1 104

**Right answer.** The paste is refused, and nothing is saved. NOTES.md says "At a terminal, several
readings in one paste count as one line, which is refused", and with `TERM=xterm` it is. At the least,
no advice should follow the bad line: the third reading was made at 120 °C, and the second shows that
the specimen has altered.

**What it did.** It took the first line, refused the second, and at once took the third in its place:

    Not accepted: z has to be a number, such as -1.5 or 2.4e-6.
    Type the reading for 70 °C again.
    70 °C: remaining 0.8860, susceptibility 104
    Heat to 92 °C, cool, and measure.

a.txt then holds `70 5.3 0 7.1 104`, and a later run proposes 92 °C with no sign of the refusal. The
replies are the same without `--record`. It's the harm that e4ddade mended for files and pipes.

### For the owner to decide
Each of these could hurt a user, though it may be meant. All but the last were seen.
1. **A listed temperature can be dropped without a word.** With `--include 100,150` and a record
   corrected to 20, 70 and 95 °C, the opening says `Steps include 100, 150 °C.` and the proposal is
   140 °C. So is 75 °C dropped if it's added by hand to a record that's at 70 °C. (Open in NOTES.md.)
2. **A second `--include` replaces the first.** With `--include 540 --include 580`, a flat specimen
   goes from 520 to 570 °C. Only the opening line shows that 540 is gone.
3. **Input that's cut off inside its last number is taken, and now saved too.** `6 0 8 131`, cut to
   `6 0 8 13`, gets another heating in place of a stop. You settled this before there was a record,
   which refuses such a line of its own. With `TERM=dumb`, Ctrl-D twice in mid-line does the same.
4. **One slip can stop a good specimen.** Susceptibilities of 100, 10 (for 100) and 101 end in "Don't
   heat this specimen again". Only an edit of a record undoes it. (Settled earlier.)
5. **Readings that are fed in twice count twice,** at later temperatures. README.md warns of it.
6. **With output to a full disk, piped readings are all saved and none gets a reply.** The exit code
   is 101, which README.md doesn't list. Running the command again then leads to case 5.
7. **Under `| tee log`, Ctrl-C within about 50 ms of Enter ends `tee`,** even with the editor. The
   next reading then ends the run with no reply, and without a record the session is lost.
8. **A listed temperature can change a step that wouldn't pass it.** `--include 75` starts with 65 °C,
   and in a steep fall `--include 89` goes from 70 to 89 °C in place of 80. (Open in NOTES.md.)
9. **A failed sync, a kill and a power cut together can lose a reading that got a reply,** as README.md
   says. This couldn't be tried here.

### What was tried
- 3,000 generated runs against a separate model in Python, with narrow and wide ranges of steps, lists,
  and negative and zero susceptibilities. 369 were also paused at a random line and resumed. All agreed.
- Odd numbers and options: nan, huge exponents, the largest Int, Unicode's spaces and minus sign, CR
  line ends, a byte-order mark, and a line of 100 MB.
- Records reached through hard, soft and dangling links, doubled, edited, fed to the program or used as
  its output. A device, a pipe or a folder as the record, and closed or full standard streams.
- A real pseudo-terminal, with and without the editor: pasting, typing ahead, history, Ctrl-C held
  down, Ctrl-D, Ctrl-Z, a hangup in mid-line, a window two columns wide, and five idle minutes.
