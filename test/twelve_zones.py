#!/usr/bin/env python3
"""Runs a busy fortnight in twelve time zones through the built program, and audits what it prints."""
import json
import os
import random
import re
import subprocess
from collections import defaultdict
from datetime import datetime, timedelta

START = datetime(2027, 1, 11)
SKILLS = ["db", "network", "payments", "search"]
ZONES, PEOPLE = 12, 10
ROW = re.compile(r"  (\S+) (\S+) +(?:(\S+-\S+) )?(\d\d:\d\d)  (\S+) \(\S+\) +(stopped|\S+ left|\S+ over)")


def stamp(minute):
    return (START + timedelta(minutes=minute)).strftime("%Y-%m-%d %H:%M")


def minute_of(text):
    return (datetime.fromisoformat(text) - START) // timedelta(minutes=1)


def make_scenario(days, incidents):
    rng, end = random.Random(1), days * 1440

    def window():
        start = rng.randrange(end)
        return {"from": stamp(start), "until": stamp(start + rng.randint(5, 240))}

    def person(zone, seat):
        return {"name": f"p{zone}.{seat}", "shifts": ["09:00-17:00"], "limit": 15,
                "skills": rng.sample(SKILLS, 2), "silent": [window()]}

    def incident(number):
        opened = rng.randrange(end)
        zone = (11 - opened // 60) % 24 // 2  # Where it's morning.
        notes = [{"at": stamp(opened + rng.randrange(600)), "text": f"note {n}"} for n in range(5)]
        return {"name": f"INC-{number}", "holder": f"p{zone}.{rng.randrange(PEOPLE)}",
                "group": f"g{rng.randrange(200)}", "skills": [rng.choice(SKILLS)], "notes": notes,
                "opened": stamp(opened), "due": stamp(opened + 1440),
                "resolved": stamp(opened + rng.randint(600, 2400))}

    def region(zone):
        return {"name": f"z{zone}", "utc_offset": f"{(zone * 2 + 10) % 24 - 10:+03}:00",
                "manager": f"m{zone}", "people": [person(zone, seat) for seat in range(PEOPLE)]}

    return {
        "from": stamp(0), "until": stamp(end),
        "network": {"max_delay": 3, "loss_percent": 10, "repeat_percent": 10},
        "regions": [region(zone) for zone in range(ZONES)],
        "incidents": [incident(number) for number in range(incidents)],
        "outages": [{"region": f"z{rng.randrange(ZONES)}", **window()} for _ in range(days * 2)],
        "link_faults": [{"sender": f"z{rng.randrange(ZONES)}", **window()} for _ in range(days)],
    }


def run(*arguments):
    return subprocess.check_output([os.environ["PROGRAM"], *arguments], text=True)


def length_of(text):
    hours, minutes = re.fullmatch(r"(?:(\d+)h)?(\d+)m", text).groups()
    return int(hours or 0) * 60 + int(minutes)


def clock_reading(text):
    length, side = text.split()
    return length_of(length) * (1 if side == "left" else -1)


def with_people_on_call(scenario):
    hours = {0: ["00:00-24:00"], 3: ["17:00-23:00"], 6: ["Sat-Sun 08:00-20:00", "05:00-09:00"]}
    for region in scenario["regions"]:
        for seat, person in enumerate(region["people"]):
            person.update(shifts=["Mon-Fri 09:00-17:00"], on_call=hours.get(seat, []))
    return scenario


def with_marks(scenario):
    for number, incident in enumerate(scenario["incidents"]):
        incident["can_wait"] = number % 2 == 0
    return scenario


def audit(scenario):
    """Returns how many call-outs there were."""
    with open("scenario.json", "w") as file:
        json.dump(scenario, file)

    *sections, summary = run("timeline", "scenario.json").split("\n\n")
    assert len(sections) == len(scenario["incidents"])
    probe, holders, handovers = 10_000, {}, 0
    outside, call_outs = defaultdict(set), defaultdict(set)
    urgent_call_outs = defaultdict(set)
    for incident, section in zip(scenario["incidents"], sections):
        can_wait = incident.get("can_wait", False)
        assert ("; can wait; " in section.splitlines()[0]) == can_wait
        covered, holder = minute_of(incident["opened"]), incident["holder"]
        for line in section.splitlines()[2:]:
            date, time, end_date, end_time, person, clock = ROW.match(line).groups()
            start = minute_of(f"{date} {time}")
            assert start == covered, f"a gap or an overlap: {line}"
            assert clock == "stopped" or start + clock_reading(clock) == minute_of(incident["due"])
            assert (person != holder) == ("accepted" in line), line
            handovers += person != holder
            if person != holder and "on call" in line:
                call_outs[person].add((start, holder, incident["group"]))
                if not can_wait:
                    urgent_call_outs[person].add((start, holder, incident["group"]))
            covered, holder = minute_of(f"{end_date or date} {end_time}"), person
            for presence in ["on call", "off shift"]:
                if presence in line:
                    outside[person, presence].update(range(start, covered))
            if start <= probe < covered:
                holders[incident["name"]] = person
        assert covered >= minute_of(min(incident["resolved"], scenario["until"]))

    assert call_outs == urgent_call_outs
    listed = run("who", "scenario.json", stamp(probe)).splitlines()
    assert dict(line.split()[:2] for line in listed) == holders
    moved = re.findall(r"is now responsible for (.*)", run("log", "scenario.json"))
    assert sum(len(names.split(", ")) for names in moved) == handovers > len(sections)
    assert f"; {handovers} handovers" in summary.replace(",", "")

    loads = [(name, len(call_outs[name]), len(outside[name, "on call"]), len(outside[name, "off shift"]))
             for name in (person["name"] for region in scenario["regions"] for person in region["people"])]
    rows = [line.split() for line in run("cover", "scenario.json").splitlines()[1:]]
    assert [(name, int(count), length_of(on_call), length_of(off_shift))
            for name, _, count, on_call, off_shift in rows] == [load for load in loads if any(load[1:])]
    return sum(load[1] for load in loads)


def main():
    assert audit(make_scenario(days=14, incidents=2000)) == 0
    assert audit(with_people_on_call(make_scenario(days=7, incidents=200))) > 10
    assert audit(with_marks(with_people_on_call(make_scenario(days=7, incidents=200)))) > 5


if __name__ == "__main__":
    main()
