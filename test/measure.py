"""Runs a large log through the built program, $PROGRAM, and measures what that takes."""
import os
import resource
import shutil
import signal
import subprocess
from dataclasses import dataclass

# Each log should take a few seconds at most. This leaves room for a slow machine.
SECONDS_LIMIT = 30


@dataclass
class Trace:
    cpu_seconds: float
    peak_bytes: int
    report_bytes: int

    def rows(self):
        """Reads the latest report, with one space between words."""
        with open("report") as report:
            yield from (" ".join(row.split()) for row in report)

    def totals(self):
        """Reads the latest report's last row."""
        *_, last = self.rows()
        return last

    def is_about_as_quick_as(self, other):
        """Leaves room for cache misses and a busy machine, but not for work that's quadratic."""
        return self.cpu_seconds < 5 * other.cpu_seconds + 2


def at_once(events):
    return (f"2027-01-04T08:00:00Z {event}" for event in events)


def trace(equipment, events, lot, mingling, piped=False):
    """Traces a lot through a log of these declarations and then these timed events.

    The program is given the log as a file, or else through a pipe to its standard input.
    """
    # The log isn't held in memory, since a child's peak starts at its parent's.
    with open("log", "w") as log:
        log.writelines(f"{line}\n" for lines in (equipment, events) for line in lines)

    def set_limits():
        resource.setrlimit(resource.RLIMIT_CPU, (SECONDS_LIMIT, SECONDS_LIMIT))
        if piped:  # A program that's stuck on a pipe uses no CPU time.
            signal.alarm(SECONDS_LIMIT)

    operands = [] if piped else ["log"]
    with open("report", "w") as report:
        child = subprocess.Popen(
            [os.environ["PROGRAM"], *operands, "--lot", lot, "--mingling", mingling],
            stdin=subprocess.PIPE if piped else subprocess.DEVNULL,
            stdout=report,
            preexec_fn=set_limits,
        )
    if piped:
        with open("log", "rb") as log, child.stdin:
            shutil.copyfileobj(log, child.stdin)

    _, status, usage = os.wait4(child.pid, 0)
    cpu_seconds = usage.ru_utime + usage.ru_stime
    assert status == 0, f"it ended with status {status}, after {cpu_seconds:.0f} s"
    return Trace(cpu_seconds, usage.ru_maxrss * 1024, os.path.getsize("report"))
