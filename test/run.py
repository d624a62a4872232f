#!/usr/bin/env python3
"""Tries the built program, $PROGRAM, in real time: on large and extreme plans, and with a signal."""
import itertools
import json
import os
import signal
import subprocess
from concurrent.futures import ThreadPoolExecutor

PROGRAM = os.environ["PROGRAM"]
EXAMPLES = os.path.join(os.path.dirname(os.path.abspath(__file__)), "..", "examples")


def room(name, target, length=5, diameter=75, **valve):
    return {"length": length, "diameter": diameter,
            "room": {"name": name, "target": target, "min_step": 0, **valve}}


def system(name, ducts, max_pressure=300, max_flow=400):
    return {"name": name, "fan": {"max_pressure": max_pressure, "max_flow": max_flow}, "ducts": ducts}


def start(systems, *options, **fields):
    with open("plan.json", "w") as plan:
        json.dump({"name": "Test", "systems": systems, **fields}, plan)
    return subprocess.Popen([PROGRAM, "plan.json", *options], encoding="utf-8",
                            stdout=subprocess.PIPE, stderr=subprocess.PIPE)


def run(systems, speedup=1_000_000, **fields):
    process = start(systems, "--speedup", str(speedup), **fields)
    sheet, errors = process.communicate()
    return process.returncode, sheet, errors


def large_building(floors, rooms):
    return [system("Supply", [
        {"length": 3 + floor % 10, "diameter": 400, "branches": [
            room(f"Room {floor}.{n}", 20 + n * 7 % 25, 2 + n % 9) for n in range(rooms)]}
        for floor in range(floors)], 800, 100_000)]


def test_large_building():
    code, sheet, errors = run(large_building(40, 50))
    assert code == 0 and sheet.count("  ok") == 2000, errors


def test_large_building_with_modes():
    systems = large_building(40, 50)
    rooms = [duct["room"] for floor in systems[0]["ducts"] for duct in floor["branches"]]
    night = {room["name"].upper(): room["target"] - 8 for room in rooms}
    code, sheet, errors = run(systems, modes=[{"name": "Night", "targets": night}])
    assert code == 0 and sheet.count("  ok") == 2 * 2000, errors


def test_large_building_with_every_valve_held():
    steps = {f"Room {floor}.{n}": (floor + n) % 51 for floor in range(40) for n in range(50)}
    holds = [f"--hold={name.upper()}={step}" for name, step in steps.items()]
    process = start(large_building(40, 50), "--speedup", "1000000", *holds)
    sheet, errors = process.communicate()
    rows = [line.split() for line in sheet.splitlines() if "  held" in line]
    assert process.returncode == 1, errors
    assert [row[5] for row in rows] == [f"{step}/50" for step in steps.values()], errors


def test_one_closed_valve_spoils_no_other_room():
    process = start(large_building(10, 20), "--speedup", "1000000", "--hold", "Room 0.0=0")
    sheet, _ = process.communicate()
    assert process.returncode == 1 and sheet.count("  ok") == 199, sheet


def test_many_modes():
    modes = [{"name": f"M{n}", "percent": 60 + n * 37 % 50} for n in range(500)]
    code, sheet, errors = run([system("Supply", [room("A", 60), room("B", 50)])], modes=modes)
    assert code == 0 and sheet.count(": balanced\n") == 501, errors


def test_touchy_valves_seldom_spoil_the_cottage():
    rooms = ["Living room", "Study", "Main bedroom", "Nursery", "Kitchen", "Bathroom", "Utility"]
    command = [PROGRAM, os.path.join(EXAMPLES, "cottage.json"), "--speedup", "1000000"]
    commands = [[*command, "--touchy", name, "--seed", str(seed)]
                for name in rooms for seed in range(1, 501)]
    with ThreadPoolExecutor(8) as pool:
        ended = pool.map(lambda each: subprocess.run(each, capture_output=True), commands)
    codes = [each.returncode for each in ended]
    assert set(codes) <= {0, 1} and codes.count(1) <= 100, (set(codes), codes.count(1))


def test_speed_changes_nothing():
    systems = large_building(2, 3)
    assert run(systems, 200) == run(systems)


def test_extreme_numbers():
    for pressure, flow, target, length, diameter, steps in itertools.product(
            [1, 100_000], [1, 100_000], [1, 100_000], [0, 10_000], [10, 10_000], [1, 10_000]):
        # No fan can give room B its target, since that's the most it moves with no ducts at all.
        ducts = [room("A", target, length, diameter, max_step=steps), room("B", 100_000)]
        code, sheet, errors = run([system("Supply", ducts, pressure, flow)])
        assert code == 1 and "NOT BALANCED" in sheet, (ducts, pressure, flow, errors)


def test_rooms_that_get_next_to_no_air():
    duct = room("A", 30)
    for n in range(250):
        duct = {"length": 10_000, "diameter": 10, "branches": [room(f"R{n}", 30, 0, 10_000), duct]}
    code, sheet, errors = run([system("Supply", [duct])])
    assert code == 1 and sheet.count("  LOW") == 251, errors


def test_too_deep_a_tree():
    duct = room("A", 30)
    for _ in range(300):
        duct = {"length": 0, "diameter": 400, "branches": [duct]}
    code, _, errors = run([system("Supply", [duct])])
    assert code == 2 and "deep" in errors, errors


def test_signal():
    process = start(large_building(2, 3), "--speedup", "20", "--stuck", "Room 0.0")
    assert process.stderr.readline().startswith("round 1:")
    process.send_signal(signal.SIGTERM)
    sheet, _ = process.communicate()
    assert process.returncode == -signal.SIGTERM and "the run was interrupted" in sheet, sheet


test_large_building()
test_large_building_with_modes()
test_large_building_with_every_valve_held()
test_one_closed_valve_spoils_no_other_room()
test_many_modes()
test_touchy_valves_seldom_spoil_the_cottage()
test_speed_changes_nothing()
test_extreme_numbers()
test_rooms_that_get_next_to_no_air()
test_too_deep_a_tree()
test_signal()
