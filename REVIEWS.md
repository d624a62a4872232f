# Reviews

## 2027-01-08, after `--hold` (6a0fe05)

**No bug found.**

### What I tried
All on the built program.
- 3,260 generated houses, with modes, holds, all five faults and low `--rounds`, at speedups of 100, 300 and 1,000,000. A separate script checked each sheet's targets, errors, results, minimum steps, holds, stuck notes, round count and exit code. None was wrong, and none panicked.
- SIGINT, SIGTERM or SIGHUP in each round of the cottage with modes, with and without a held sticky valve and a jam. The last round was always Normal's, and the held valve was at its step in every mode. Also a second Ctrl-C, `nohup`, and output that's full or closed.
- Plans that are empty, cut short, doubled or not in UTF-8, or have a byte order mark, CRLF, repeated keys, odd numbers, or ducts 256 and 257 deep. Also the sheet piped back in as a plan.
- Holds at and past each limit, badly written ones, and rooms with `=`, accents or other scripts in their names. "Any letter case" doesn't cover the Turkish ı and İ: `--hold IŞIK=16` is refused for a room named `Işık`, with a clear message.
- 2,000 rooms with a valve held shut (7 s), 500 systems (under 1 s), and 200 rooms with `settle_seconds` of 3600 (1 s).

### For the owner to decide
README.md or NOTES.md allows each of these, but they could hurt a user. The worst is first.

1. **Holding one valve shut, or nearly, can run the fan flat out and put other rooms off target.** The ticket's unused room keeps its target, and too little air counts for more than any amount of too much.
   - `tmp/main examples/cottage-modes.json --hold Utility=4` sets the extract fan to 100% in Normal and at Night, against 55% and 33% without the hold. At Night the Kitchen is then 38.5% HIGH.
   - `large_building(10, 20)` from test/run.py balances its 200 rooms with the fan at 25%. With `--hold "Room 0.0=0"`, it's left with the fan at 100%, 90 rooms HIGH and one more LOW, to push 6.1 m³/h through the closed valve.

   Should the corrections stop chasing the target of a room that's held too far shut to reach it? It could still count towards the verdict.
2. **One touchy valve often makes the cottage NOT BALANCED, though it can be balanced.** `tmp/main examples/cottage.json --touchy Utility --seed 2` is abandoned for swinging, with Utility 8.8% HIGH. Adding `--hold Utility=35` balances it. The first command fails for 325 of the seeds from 1 to 1,000. Of the 59 failures up to seed 200, every one balanced with some hold, and none left a room LOW. Is that often enough to want better corrections?
3. **A room can't be closed unless its `min_step` is 0.** `--hold Study=0` is refused on the example cottage, though closing a room is one of the ticket's two reasons for holds. This is the open question in NOTES.md. I'd keep the refusal, since SPEC.md forbids going below the minimum.
