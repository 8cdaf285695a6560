#!/usr/bin/env python3
# Runs the built program, $PROGRAM, on a record in a real folder, with real locks, kills and times.
import os
import resource
import subprocess
from pathlib import Path

COMMAND = [os.environ["PROGRAM"], "--record", "a.txt"]
RECORD = Path("a.txt")
START = (
    "settings --room 20 --oven-max 700 --min-step 10 --max-step 50 --max-rise 0.2\n"
    "20 6 0 8 100\n70 5.9 0 7.9 101\n"
)
STREAMS = {"stdout": subprocess.PIPE, "stderr": subprocess.PIPE, "encoding": "utf-8"}
CHANGED = "advisor: a.txt: it was edited, replaced or removed during this run.\n"
PATIENCE = 120  # seconds


def run(typed, **setup):
    ended = subprocess.run(COMMAND, input=typed, timeout=PATIENCE, **STREAMS, **setup)
    return ended.returncode, ended.stdout, ended.stderr


def next_proposal(app):
    return next(line for line in app.stdout if line.startswith("Heat to")).split()[2]


def waiting_for(temperature):
    app = subprocess.Popen(COMMAND, stdin=subprocess.PIPE, bufsize=1, **STREAMS)
    assert next_proposal(app) == temperature
    return app


def expect_change_noticed(app):
    assert app.communicate("5 0 6.6 105\n", PATIENCE) == ("", CHANGED) and app.returncode == 2


# A second run is kept out, a kill loses nothing, and a removal is noticed.
RECORD.write_text(START)
first = waiting_for("120")
assert run("done\n") == (2, "", "advisor: a.txt: another run has it open.\n")
first.stdin.write("5.3 0 7.1 104\n")
assert next_proposal(first) == "145"
first.kill()
first.wait()
third = waiting_for("145")
RECORD.unlink()
expect_change_noticed(third)
assert not RECORD.exists()

# An edit that keeps the file's size and time is noticed too.
RECORD.write_text(START)
app = waiting_for("120")
before = RECORD.stat()
RECORD.write_text(START.replace("101", "131"))
os.utime(RECORD, ns=(before.st_atime_ns, before.st_mtime_ns))
expect_change_noticed(app)
assert RECORD.read_text() == START.replace("101", "131")

# That specimen has stopped now, so even its record's time stays as it is.
code, printed, _ = run("5.3 0 7.1 104\n")
assert code == 0 and "STOP" in printed and "Heat to" not in printed
assert RECORD.stat().st_mtime_ns == before.st_mtime_ns

# A line that only partly fits is taken back.
RECORD.write_text(START)
room = (len(START) + 5,) * 2
code, printed, complaint = run(
    "5.3 0 7.1 104\n", preexec_fn=lambda: resource.setrlimit(resource.RLIMIT_FSIZE, room)
)
assert code == 2 and printed.endswith("Heat to 120 °C, cool, and measure.\n")
assert complaint == "advisor: a.txt: it's too large.\n" and RECORD.read_text() == START

# Readings are saved even if their replies can't be written.
RECORD.unlink()
with open("/dev/full", "w") as full:
    ended = subprocess.run(
        COMMAND, input="6 0 8 100\n5.9 0 7.9 101\n", timeout=PATIENCE, **{**STREAMS, "stdout": full}
    )
assert ended.returncode == 101 and RECORD.read_text() == START

# Far more steps than any oven has room for.
lines = ["settings --room 0 --oven-max 200100 --min-step 1 --max-step 1 --max-rise 0.2\n"]
lines += [f"{temperature} 1 2 3 100\n" for temperature in range(200_101)]
RECORD.write_text("".join(lines[:-100]))
code, printed, _ = run("1 2 3 100\n" * 100)
assert code == 0 and printed.endswith("the oven's maximum of 200100 °C.\n")
assert printed.count("remaining") == 200_101 and RECORD.read_text() == "".join(lines)

# A long record that has missed half of a longer list.
listed = ",".join(str(temperature) for temperature in range(2, 400_004, 2))
settings = "settings --room 0 --oven-max 500000 --min-step 2 --max-step 4 --max-rise 0.2"
lines = [f"{settings} --include {listed}\n"]
lines += [f"{temperature} 1 2 3 100\n" for temperature in [*range(0, 400_000, 4), 399_999]]
RECORD.write_text("".join(lines))
missed = ", ".join(str(temperature) for temperature in [*range(2, 400_000, 4), 400_000])
code, printed, _ = run("")
assert code == 0 and f"\nListed but out of reach: {missed} °C.\nHeat to 400002 °C" in printed
