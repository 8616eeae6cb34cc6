"""Runs a large log through the built program, $PROGRAM, and measures what that takes."""
import os
import resource
import subprocess
from dataclasses import dataclass

CPU_SECONDS_LIMIT = 30


@dataclass
class Trace:
    cpu_seconds: float
    peak_bytes: int
    report_bytes: int

    def rows(self):
        """Reads the latest report, with one space between words."""
        with open("report") as report:
            yield from (" ".join(row.split()) for row in report)

    def is_about_as_quick_as(self, other):
        """Leaves room for cache misses and a busy machine, but not for work that's quadratic."""
        return self.cpu_seconds < 5 * other.cpu_seconds + 2


def at_once(events):
    return (f"2027-01-04T08:00:00Z {event}" for event in events)


def trace(lines, mingling="0g"):
    """Traces lot X through a plant that has the silos S, day and hopper, and the mixer M."""
    # The log isn't held in memory, since a child's peak starts at its parent's.
    with open("log", "w") as log:
        log.write("silo S\nsilo day\nsilo hopper\nmixer M keeps 0g\n")
        log.writelines(f"{line}\n" for line in lines)

    with open("report", "w") as report:
        child = subprocess.Popen(
            [os.environ["PROGRAM"], "log", "--lot", "X", "--mingling", mingling],
            stdout=report,
            preexec_fn=lambda: resource.setrlimit(resource.RLIMIT_CPU, (CPU_SECONDS_LIMIT,) * 2),
        )
    _, status, usage = os.wait4(child.pid, 0)
    cpu_seconds = usage.ru_utime + usage.ru_stime
    assert status == 0, f"it ended with status {status}, after {cpu_seconds:.0f} s"
    return Trace(cpu_seconds, usage.ru_maxrss * 1024, os.path.getsize("report"))
