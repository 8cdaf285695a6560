#!/usr/bin/env python3
# Runs the built program, $PROGRAM, at a real pseudo-terminal, since a simulated one doesn't turn
# Ctrl-C into a signal, or fill up during a paste. However the program is started, a session that's
# peppered with Ctrl-C or with bad pastes has to give the same replies as one without.
import os
import pty
import random
import select
import signal
import subprocess
import sys
import termios
import time

READINGS = ["6 0 8 100", "5.9 0 7.9 101", "5.3 0 7.1 104", "5 0 6.6 131"]
PATIENCE = 20  # seconds
THROWN_AWAY = "The input after it was thrown away."

# What may wait behind a refused line. The last is far more than a terminal holds.
BEHIND = ["1 1 1 999\r", "1 1 1 999", "\x04", "1 1 1 999\r" * 20_000 + "9"]

# Each way to start it has a TERM, and what follows the command. Without the editor, the terminal
# sends its signal to tee as well, which needs -i to survive it.
STARTS = [
    ("xterm", ""),
    ("xterm", "2> errors"),
    ("xterm", "| tee log"),
    ("xterm", "2>&1 | tee log"),
    ("dumb", ""),
    ("dumb", "| tee -i log"),
    ("dumb", "2>&1 | tee -i log"),
]


class Terminal:
    def __init__(self, term, command):
        self.shown = b""
        self.has_editor = term != "dumb"
        self.pid, self.fd = pty.fork()
        if self.pid == 0:
            signal.signal(signal.SIGINT, signal.SIG_DFL)
            os.execvpe("sh", ["sh", "-c", f"trap : INT TERM; {command}"], {**os.environ, "TERM": term})
        os.set_blocking(self.fd, False)

    def wait_until(self, is_met, seconds=PATIENCE):
        deadline = time.monotonic() + seconds
        while not is_met() and time.monotonic() < deadline:
            if select.select([self.fd], [], [], min(seconds, 0.01))[0]:
                self.shown += os.read(self.fd, 65536)  # This fails once the program has ended.
        return is_met()

    def wait(self, seconds):
        self.wait_until(lambda: False, seconds)

    def expect(self, text, count=1):
        assert self.wait_until(lambda: self.shown.count(text.encode()) >= count), f"no {text!r}"

    def editor_is_open(self):
        return self.shown.rfind(b"\x1b[?2004h") > self.shown.rfind(b"\x1b[?2004l") and not (
            termios.tcgetattr(self.fd)[3] & termios.ICANON
        )

    def type(self, keys):
        if self.has_editor:
            self.wait_until(self.editor_is_open)
        unsent = keys.encode()
        while unsent:
            readable, writable, _ = select.select([self.fd], [self.fd], [], PATIENCE)
            assert readable or writable, "the input isn't being read"
            if readable:
                self.shown += os.read(self.fd, 65536)
            if writable:
                unsent = unsent[os.write(self.fd, unsent) :]

    def drop(self, line):
        dropped = self.shown.count(b"^C")
        self.type(line + "\x03")
        self.expect("^C", dropped + 1)

    def close(self):
        os.close(self.fd)  # The hangup ends anything that's left.
        os.waitpid(self.pid, 0)


def replies(readings):
    typed = "".join(reading + "\n" for reading in readings).encode()
    printed = subprocess.run([os.environ["PROGRAM"]], input=typed, stdout=subprocess.PIPE).stdout
    return [line for line in printed.decode().splitlines() if line != "Finished by the technician."]


def drop_lines(terminal):
    for unwanted in ["", "5", "1 1 1 999"]:
        terminal.drop(unwanted)


def paste_typos(terminal):
    for behind in BEHIND:
        told = terminal.shown.count(THROWN_AWAY.encode())
        terminal.type("-\r" + behind)
        terminal.expect(THROWN_AWAY, told + 1)
        if terminal.has_editor:
            terminal.type("\x7f")


def play(terminal, disturb):
    for count in range(len(READINGS) + 1):
        for line in replies(READINGS[:count]):
            terminal.expect(line)
        if count < len(READINGS):
            disturb(terminal)
            terminal.type(READINGS[count] + "\r")


# Some of these presses come between two prompts, when the terminal makes a signal of them.
def hammer_control_c(terminal):
    terminal.type("6 0 8 100\r")
    terminal.expect("Heat to 70 °C")
    gaps = random.Random(8)
    for _ in range(300):
        os.write(terminal.fd, b"\x03")
        terminal.wait(gaps.uniform(0, 0.002))
    terminal.wait(1)
    terminal.type("5.9 0 7.9 101\r")
    terminal.expect("70 °C: remaining 0.9860, susceptibility 101")
    terminal.expect("Heat to 120 °C, cool, and measure.")
    terminal.type("\x1b[A\r")
    terminal.expect("120 °C: remaining 0.9860, susceptibility 101")
    terminal.type("\x1b[A\x1b[A\r")
    terminal.expect("170 °C: remaining 1.0000, susceptibility 100")


# The shell catches the signal, and outlives the program so that the terminal stays open.
def terminate_in_mid_line(terminal):
    terminal.type("6 0 8 100\r")
    terminal.expect("Heat to 70 °C")
    terminal.type("5.9 0")
    terminal.wait(1)
    assert terminal.editor_is_open(), "the editor isn't open"
    os.killpg(terminal.pid, signal.SIGTERM)
    terminal.expect("exit code 143")
    modes = termios.tcgetattr(terminal.fd)[3]
    assert modes & termios.ECHO and modes & termios.ICANON, "the terminal is still raw"
    with open("a.txt") as record:
        assert record.readlines()[1:] == ["20 6 0 8 100\n"], "the record is wrong"


# Returns 1 if the session fails, and else 0.
def failures_of(name, term, rest_of_command, session):
    terminal = Terminal(term, f'"$PROGRAM" {rest_of_command}')
    try:
        session(terminal)
        return 0
    except (AssertionError, OSError) as problem:
        print(f"TERM={term} advisor {rest_of_command}: {name}: {problem}")
        return 1
    finally:
        terminal.close()


failures = 0
for start in STARTS:
    failures += failures_of("Ctrl-C", *start, lambda terminal: play(terminal, drop_lines))
    failures += failures_of("pastes", *start, lambda terminal: play(terminal, paste_typos))
for redirection in ["", "2>&1 | tee -i log"]:
    failures += failures_of("bunched Ctrl-C", "xterm", redirection, hammer_control_c)
failures += failures_of(
    "SIGTERM", "xterm", '--record a.txt; echo "exit code $?"; read line', terminate_in_mid_line
)

sys.exit(1 if failures else 0)
