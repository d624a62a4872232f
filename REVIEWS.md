# Reviews

## 2027-01-08, after `--hold` (6a0fe05)

**No bug found.**

### What I tried
All on the built program.
- 3,260 generated houses, with modes, holds, all five faults and low `--rounds`, at speedups of 100, 300 and 1,000,000. A separate script checked each sheet's targets, errors, results, minimum steps, holds, stuck notes, round count and exit code. None was wrong, and none panicked.
- SIGINT, SIGTERM or SIGHUP in each round of the cottage with modes, with and without a held sticky valve and a jam. The last round was always Normal's, and the held valve was at its step in every mode. Also a second Ctrl-C, `nohup`, and output that's full or closed.
- Plans that are empty, cut short, doubled or not in UTF-8, or have a byte order mark, CRLF, repeated keys, odd numbers, or ducts 256 and 257 deep. Also the sheet piped back in as a plan.
- Holds at and past each limit, badly written ones, and rooms with `=`, accents or other scripts in their names. "Any letter case" doesn't cover the Turkish ı and İ: `--hold IŞIK=16` is refused for a room named `Işık`, with a clear message.
- 2,000 rooms with a valve held shut (7 s), 500 systems (under 1 s), and 200 rooms with `settle_seconds` of 3600 (1 s).

### For the owner to decide
README.md or NOTES.md allows each of these, but they could hurt a user. The worst is first.

1. **Holding one valve shut, or nearly, can run the fan flat out and put other rooms off target.** The ticket's unused room keeps its target, and too little air counts for more than any amount of too much.
   - `tmp/main examples/cottage-modes.json --hold Utility=4` sets the extract fan to 100% in Normal and at Night, against 55% and 33% without the hold. At Night the Kitchen is then 38.5% HIGH.
   - `large_building(10, 20)` from test/run.py balances its 200 rooms with the fan at 25%. With `--hold "Room 0.0=0"`, it's left with the fan at 100%, 90 rooms HIGH and one more LOW, to push 6.1 m³/h through the closed valve.

   Should the corrections stop chasing the target of a room that's held too far shut to reach it? It could still count towards the verdict.
2. **One touchy valve often makes the cottage NOT BALANCED, though it can be balanced.** `tmp/main examples/cottage.json --touchy Utility --seed 2` is abandoned for swinging, with Utility 8.8% HIGH. Adding `--hold Utility=35` balances it. The first command fails for 325 of the seeds from 1 to 1,000. Of the 59 failures up to seed 200, every one balanced with some hold, and none left a room LOW. Is that often enough to want better corrections?
3. **A room can't be closed unless its `min_step` is 0.** `--hold Study=0` is refused on the example cottage, though closing a room is one of the ticket's two reasons for holds. This is the open question in NOTES.md. I'd keep the refusal, since SPEC.md forbids going below the minimum.

## 2027-01-08, a second look (97502a6)

**One bug found.**

### Bug: a room that has swung can get larger corrections with each crossing
**The right answer.** NOTES.md says that once a room has swung, "its corrections then shrink with each crossing", and README.md that the program "eases off corrections that swing back and forth". NOTES.md allows a house that could be balanced to be abandoned, but not these growing swings.

**Input.** `tmp/main plan.json --touchy A`, with this plan:

    {"name": "T", "systems": [{"name": "S", "fan": {"max_pressure": 300, "max_flow": 400}, "ducts": [
      {"length": 10, "diameter": 125, "room": {"name": "A", "target": 50, "min_step": 0}},
      {"length": 2, "diameter": 125, "room": {"name": "B", "target": 40, "min_step": 0}},
      {"length": 10, "diameter": 125, "room": {"name": "C", "target": 90, "min_step": 0}}]}]}

**What it did.** Room A has swung by round 3, and is nearly right in round 6. Then both its valve's moves and its error grow:

| Round | 6 | 7 | 8 | 9 | 10 |
|-|-|-|-|-|-|
| A's crossings so far | 2 | 3 | 4 | 5 | 6 |
| A's step | 41 | 35 | 50 | 19 | 50 |
| Steps moved to get there | 1 | 6 | 15 | 31 | 31 |
| A's error | +8% | -29% | +55% | -89% | +114% |
| Fan | 53% | 53% | 53% | 62% | 64% |

It ends NOT BALANCED after 11 rounds, "because the corrections kept swinging back and forth". Adding `--hold A=40` balances it in 3.

The sheet only shows the last round. I read the others from `history.rounds`, by `run_on` in a test that I didn't commit, on the unchanged source. Its last rounds match the built program's sheets.

**Two more inputs.**
- `tmp/main examples/cottage.json --touchy "Living room" --seed 109`. After its second to fifth crossings, the Living room's valve moves 2, 6, 7 and 10 steps, and its error goes from +10% in round 7 to -27% in round 10. It's abandoned with that room 7.5% LOW. Adding `--hold "Living room=46"` balances it in 3 rounds.
- It happens with no fault too. With this plan and `--seed 77`, R2's valve moves 4, 5, 6 and 6 steps after its second to fifth crossings, while the fan goes 90, 94, 89, 96 and 88%. It's abandoned with R2 6.1% HIGH, though its targets are flows that were measured in that same house.

      {"name": "T", "systems": [{"name": "S", "fan": {"max_pressure": 300, "max_flow": 250}, "ducts": [
        {"length": 4, "diameter": 63, "room": {"name": "R0", "target": 20.7, "min_step": 0}},
        {"length": 8, "diameter": 125, "room": {"name": "R1", "target": 44.2, "min_step": 4}},
        {"length": 4, "diameter": 75, "room": {"name": "R2", "target": 11.6, "min_step": 4}},
        {"length": 3, "diameter": 125, "branches": [
          {"length": 11, "diameter": 160, "room": {"name": "R3", "target": 109.3, "min_step": 4}},
          {"length": 1, "diameter": 90, "room": {"name": "R4", "target": 22.8, "min_step": 0}}]}]}]}

This bears on the last review's second question. With each of the cottage's rooms touchy in turn, and seeds 1 to 500, 770 of the 3,500 runs are abandoned for swinging. I don't know how many of those this bug accounts for.

### What else I tried
- Houses built from a known answer, whose targets are flows measured at random settings. At ±5%, 440 of 441 balanced, and the other is above. None failed with a fixed fan, valves that start shut, very fine valves, sticky valves, or valves held or stuck at the answer. 11 of 407 failed with 5 to 10 steps to a valve, and 68 of 441 at ±1% or ±2%, as NOTES.md warns.
- 2,000 rooms with a weak fan, ±1%, coarse valves, a fault or modes (6 s at most), and 10,000 rooms (11 s).
- Stopping and continuing the process in a round, mixed signals, and one and two Ctrl-Cs on a busy run of 10,000 rooms.
- Names with joiners, wide characters, quotes, odd spaces or a leading dash, and numbers in other spellings. A Hebrew name with a right-to-left mark in it is refused as not "one line of text that isn't blank", which doesn't say what to remove.
- A plan reached through a link, a pipe or a name that isn't UTF-8, extreme `--seed` and `--rounds`, and all five faults on one valve.

### For the owner to decide
The rule for the best settings allows this, but it could hurt a user.

1. **At a tight tolerance, a nearly balanced house can be put back as it was found.** A room that's barely LOW outweighs any amount of too much air. With the plan below and `--seed 411`, round 15 has every room within 2%, but two are just LOW. The run ends at its starting settings, with every valve fully open and two rooms about 38% HIGH. Should a shortfall as small as that count for so much?

       {"name": "T", "tolerance_percent": 1, "systems": [{"name": "S", "fan": {"max_pressure": 500, "max_flow": 250}, "ducts": [
         {"length": 10, "diameter": 75, "room": {"name": "R0", "target": 11.2, "min_step": 0}},
         {"length": 15, "diameter": 100, "room": {"name": "R1", "target": 25.1, "min_step": 0}},
         {"length": 4, "diameter": 63, "room": {"name": "R2", "target": 10.9, "min_step": 4}},
         {"length": 15, "diameter": 160, "room": {"name": "R3", "target": 49.6, "min_step": 4}}]}]}
