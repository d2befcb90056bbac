#!/usr/bin/env python3
"""Measures the peak memory of long runs. Run it from the project's top, after `stet build`."""
import json
import os
import subprocess
import sys
import tempfile

sys.dont_write_bytecode = True
sys.path.insert(0, os.path.abspath("test"))
from twelve_zones import ZONES, stamp

PROGRAM = os.environ.get("PROGRAM", os.path.abspath("tmp/main"))
LIMIT_MB = 100
DAY = 1440


def region(number, hours_ahead, shift, seats, **habits):
    people = [{"name": f"p{number}.{seat}", "shifts": [shift], "limit": 20, **habits} for seat in range(seats)]
    return {"name": f"z{number}", "utc_offset": f"{hours_ahead:+03}:00", "manager": f"m{number}", "people": people}


def twelve_regions(seats, **habits):
    return [region(zone, (zone * 2 + 10) % 24 - 10, "09:00-17:00", seats, **habits) for zone in range(ZONES)]


def scenario(days, regions, incidents, notes):
    return {"from": stamp(0), "until": stamp(days * DAY), "regions": regions,
            "incidents": [{"name": f"INC-{number}", "holder": "p0.0", "opened": stamp(540), "due": stamp(DAY),
                           "notes": [{"at": stamp(at), "text": text} for at, text in notes]}
                          for number in range(incidents)]}


def frequent_notes():
    shifts = ["09:00-17:00", "16:00-02:00", "01:00-10:00"]
    text = "Monitor: the error rate is still above 2% on the payments gateway."
    return scenario(14, [region(number, 0, shift, 1) for number, shift in enumerate(shifts)], 1,
                    [(at, text) for at in range(545, 14 * DAY, 5)])


def one_long_note():
    regions = twelve_regions(3, declines=[{"from": stamp(0), "until": stamp(14 * DAY)}])
    return scenario(14, regions, 1, [(545, "trace " * 17_000)])


def many_handovers():
    return scenario(180, twelve_regions(1), 20, [])


def measure(*arguments):
    """Returns the peak in megabytes, and the seconds of processor time."""
    child = subprocess.Popen([PROGRAM, *arguments], stdout=subprocess.DEVNULL)
    _, status, usage = os.wait4(child.pid, 0)
    assert status == 0
    return usage.ru_maxrss * 1024 / 1e6, usage.ru_utime + usage.ru_stime


def main():
    peaks = []
    for make in [frequent_notes, one_long_note, many_handovers]:
        with tempfile.NamedTemporaryFile("w") as file:
            json.dump(make(), file)
            file.flush()
            for command, *rest in [["timeline"], ["log"], ["cover"], ["who", stamp(DAY)]]:
                peak, seconds = measure(command, file.name, *rest)
                print(f"{make.__name__:15} {command:9} {peak:6.0f} MB {seconds:6.1f} s", flush=True)
                peaks.append(peak)
    assert max(peaks) < LIMIT_MB


if __name__ == "__main__":
    main()
