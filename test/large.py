#!/usr/bin/env python3
"""Drives the built program on a large state, and judges its plans for itself."""
import json
import os
import random
import time

from driver import ESC, REDRAW, RIGHT, Board

OFFICES, APPLICATIONS, WAVES, LINKS, PLACES = 1000, 20, 40, 5000, 60_000
CONTRACT_COST, CONVERTER_COST, EARLIEST_END, TERM = 90_001, 9_007, 3, 12

random.seed(1)
offices = [f"Office {n}" for n in range(OFFICES)]
applications = [f"App {n}" for n in range(APPLICATIONS)]
links = [random.sample(offices, 2) for _ in range(LINKS)]
quarters = [f"{2027 + wave // 4}-Q{wave % 4 + 1}" for wave in range(WAVES)]
programme = {
    "first_wave": quarters[0],
    "trainer_places": [PLACES] * WAVES,
    "contracts": [
        {
            "name": name,
            "cost_per_quarter": CONTRACT_COST,
            "earliest_end": quarters[EARLIEST_END],
            "term_quarters": TERM,
        }
        for name in applications
    ],
    "converters": [{"name": name, "cost_per_quarter": CONVERTER_COST} for name in applications],
    "applications": [{"name": name, "contract": name, "converter": name} for name in applications],
    "offices": [
        {"name": office, "people": {name: random.randint(1, 200) for name in applications}}
        for office in offices
    ],
    "links": [{"offices": pair, "applications": applications} for pair in links],
}
for office in programme["offices"][1::3]:
    office["blackouts"] = random.sample(quarters, 4)
os.mkdir("state")
with open("state/programme.json", "w") as file:
    json.dump(programme, file)


def total_of(plan):
    total = 0
    for name in applications:
        wave = {office: quarters.index(plan[office][name]) for office in offices}
        end = EARLIEST_END
        while end < max(wave.values()):
            end += TERM
        running = [
            now for now in range(WAVES) if any((wave[a] <= now) != (wave[b] <= now) for a, b in links)
        ]
        total += (end + 1) * CONTRACT_COST + len(running) * CONVERTER_COST
    return total


def first_plan(delay):
    """Each move is in the first wave that has room, and then that many quarters later."""
    room, plan = [PLACES] * WAVES, {office: {} for office in offices}
    for office in programme["offices"]:
        for name, people in office["people"].items():
            wave = next(wave for wave, free in enumerate(room) if free >= people)
            room[wave] -= people
            plan[office["name"]][name] = quarters[wave + delay]
    return plan


with Board("state", columns=200, rows=50, patience=50) as board:
    board.press(REDRAW, "Every wave is within")
    before, after = total_of(first_plan(0)), total_of(first_plan(1))
    board.press(">", f"20,000 moves slipped, and the total went from {before:,} to {after:,}.")
    board.press("sSlipped\ru" + REDRAW, "First plan (draft)")
    assert json.loads(board.file("plans.json"))["plans"][0]["offices"] == first_plan(1)

    board.press(RIGHT * (WAVES - 1) + "osLarge\r2" + REDRAW, "Stragglers")
    board.press("3" + REDRAW, "It runs in")
    plan = json.loads(board.file("plans.json"))["plans"][1]["offices"]
    assert set(plan["Office 0"].values()) == {quarters[-1]}
    board.press("4" + REDRAW, f"Total {total_of(plan):,}")
    board.press("5w?" + REDRAW, "Keys and marks")
    assert len(os.listdir("state/timetables")) == OFFICES

    # Office 0's first move is pinned in the last wave, which isn't where the search would put it.
    board.press("1p" + REDRAW, "@")
    board.press("f", "Searching for a better plan")
    time.sleep(0.5)
    board.press(ESC, "called off")
    board.press(REDRAW, f"Total {total_of(plan):,}")

    started = time.monotonic()
    board.press("f" + REDRAW, "Searching for a better plan")
    board.press("", "Better plan")
    assert time.monotonic() - started < 20

    board.press("q")
    assert board.wait_for_exit() == 0

    found = json.loads(board.file("draft.json"))["offices"]
    assert found["Office 0"]["App 0"] == quarters[-1]
    assert total_of(found) < 0.7 * total_of(plan)
    booked = dict.fromkeys(quarters, 0)
    for office in programme["offices"]:
        for name, quarter in found[office["name"]].items():
            assert quarter not in office.get("blackouts", [])
            booked[quarter] += office["people"][name]
    assert max(booked.values()) <= PLACES
