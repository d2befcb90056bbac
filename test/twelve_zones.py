#!/usr/bin/env python3
"""Runs a busy fortnight in twelve time zones through the built program, and audits what it prints."""
import json
import os
import random
import re
import subprocess
from datetime import datetime, timedelta

START = datetime(2027, 1, 11)
SKILLS = ["db", "network", "payments", "search"]
ZONES, PEOPLE = 12, 10
ROW = re.compile(r"  (\S+) (\S+) +(?:(\S+-\S+) )?(\d\d:\d\d)  (\S+) \(\S+\) +(stopped|\S+ left|\S+ over)")


def stamp(minute):
    return (START + timedelta(minutes=minute)).strftime("%Y-%m-%d %H:%M")


def minute_of(text):
    return (datetime.fromisoformat(text) - START) // timedelta(minutes=1)


def make_scenario(days, incidents):
    rng, end = random.Random(1), days * 1440

    def window():
        start = rng.randrange(end)
        return {"from": stamp(start), "until": stamp(start + rng.randint(5, 240))}

    def person(zone, seat):
        return {"name": f"p{zone}.{seat}", "shifts": ["09:00-17:00"], "limit": 15,
                "skills": rng.sample(SKILLS, 2), "silent": [window()]}

    def incident(number):
        opened = rng.randrange(end)
        zone = (11 - opened // 60) % 24 // 2  # Where it's morning.
        notes = [{"at": stamp(opened + rng.randrange(600)), "text": f"note {n}"} for n in range(5)]
        return {"name": f"INC-{number}", "holder": f"p{zone}.{rng.randrange(PEOPLE)}",
                "group": f"g{rng.randrange(200)}", "skills": [rng.choice(SKILLS)], "notes": notes,
                "opened": stamp(opened), "due": stamp(opened + 1440),
                "resolved": stamp(opened + rng.randint(600, 2400))}

    def region(zone):
        return {"name": f"z{zone}", "utc_offset": f"{(zone * 2 + 10) % 24 - 10:+03}:00",
                "manager": f"m{zone}", "people": [person(zone, seat) for seat in range(PEOPLE)]}

    return {
        "from": stamp(0), "until": stamp(end),
        "network": {"max_delay": 3, "loss_percent": 10, "repeat_percent": 10},
        "regions": [region(zone) for zone in range(ZONES)],
        "incidents": [incident(number) for number in range(incidents)],
        "outages": [{"region": f"z{rng.randrange(ZONES)}", **window()} for _ in range(days * 2)],
        "link_faults": [{"sender": f"z{rng.randrange(ZONES)}", **window()} for _ in range(days)],
    }


def run(*arguments):
    return subprocess.check_output([os.environ["PROGRAM"], *arguments], text=True)


def clock_reading(text):
    hours, minutes, side = re.fullmatch(r"(?:(\d+)h)?(\d+)m (\w+)", text).groups()
    return (int(hours or 0) * 60 + int(minutes)) * (1 if side == "left" else -1)


def main():
    scenario = make_scenario(days=14, incidents=2000)
    with open("scenario.json", "w") as file:
        json.dump(scenario, file)

    *sections, summary = run("timeline", "scenario.json").split("\n\n")
    assert len(sections) == 2000
    probe, holders, handovers = 10_000, {}, 0
    for incident, section in zip(scenario["incidents"], sections):
        covered, holder = minute_of(incident["opened"]), incident["holder"]
        for line in section.splitlines()[2:]:
            date, time, end_date, end_time, person, clock = ROW.match(line).groups()
            start = minute_of(f"{date} {time}")
            assert start == covered, f"a gap or an overlap: {line}"
            assert clock == "stopped" or start + clock_reading(clock) == minute_of(incident["due"])
            assert (person != holder) == ("accepted" in line), line
            handovers += person != holder
            covered, holder = minute_of(f"{end_date or date} {end_time}"), person
            if start <= probe < covered:
                holders[incident["name"]] = person
        assert covered >= minute_of(min(incident["resolved"], scenario["until"]))

    listed = run("who", "scenario.json", stamp(probe)).splitlines()
    assert dict(line.split()[:2] for line in listed) == holders
    moved = re.findall(r"is now responsible for (.*)", run("log", "scenario.json"))
    assert sum(len(names.split(", ")) for names in moved) == handovers > 2000
    assert f"; {handovers} handovers" in summary.replace(",", "")


if __name__ == "__main__":
    main()
