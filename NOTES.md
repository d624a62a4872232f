# Notes

## Open questions about the spec
None.

## Rules that must always hold
README.md says what *stuck*, *held*, *shut*, *short*, *swung* and the *best* settings mean.

1. A reading counts only if it was taken after the fan, every valve and the air on its duct system had settled.
2. No valve is ever told to go below its minimum step, in any mode, even by `--hold`. A hold below the room's `min_step` is refused with exit 2, and a message that names the room and its minimum.
3. A mode is called balanced only when every room, even a held or shut one, met that mode's targets in the same round, at settings that no stuck motor rules out when the run ends. The house is called balanced only when every mode is.
4. However a run ends, short of a second Ctrl-C, its last round is Normal's. Unless a stuck motor keeps slipping, a system that isn't on its Normal targets is left at the best Normal settings that were measured and that it can still reach. So if any of those left no room short, it isn't left at settings that were only measured with a room short.
5. For Normal, the sheet shows where the valves really are and what was measured there, and for another mode, that mode's last round. Every mode that was tried names any valve or fan that stuck at any time.
6. The run always ends, whatever the modes, even if a valve or a fan sticks, a reading never steadies or the corrections swing.
7. The reason that the sheet gives for abandoning a system was true of that system, in that mode, when it was abandoned.
8. A room whose valve is stuck or held is never said to have swung, in any mode.
9. Unless it sticks, a held valve is at its chosen step in every round of the visit.
10. No correction of any kind moves a swinging room's valve past the limit that README.md gives.

## Other rules
These are the rules that neither SPEC.md nor README.md gives. Readings, best settings, swings and reasons belong to one mode, so their rules apply to each mode by itself.

### Plans and options
- Each room has one valve. Room names must differ across the house, and so must system names and mode names, whatever their case. No mode in the plan may be named Normal.
- "Any letter case" doesn't cover the Turkish ı and İ.
- A name is one line that isn't blank, with no control characters or direction marks, and the refusal says so.
- A plan is refused if it has an unknown field, a number outside the wide ranges in src/plan.stet, or ducts nested over 256 deep.
- A mode's `percent` can't put a room that's named in its `targets` out of range.
- A hold's STEP is digits alone, with no sign or spaces. A room that's held twice is refused even if the steps agree.

### Rounds and readings
- A mode's first round measures the house as it finds it, except that a valve or fan outside its limits is brought within them, and a held valve that isn't known to be stuck is sent to its step.
- Every system is measured in every round, even one that's on target or abandoned.
- A room's samples agree if they're within 2% or 0.2 m³/h of each other. A system that's unsteady three times running in one round is abandoned.
- A flow exactly at the edge of the tolerance is within it. The sheet rounds errors away from zero.

### Stuck motors
- A stuck motor's last command isn't taken back, so one that was only very late could still move after the run.
- A valve that was never sent anywhere else can't be known to be stuck, so it's treated as one that works.
- A mode whose settings a stuck motor rules out isn't tried again. The sheet says that they can't be reached even if they were off target or had no readings.

### Corrections
- Corrections aim for the slowest fan that puts every room within a third of the tolerance.
- If they can't put every room within tolerance, but can leave only shut rooms out, and LOW, they aim to put the rooms that aren't shut within a third of the tolerance, or failing that, within tolerance. The fan isn't sped up for one shut room while another would stay LOW.
- If they can't do that either, they aim for the best settings. So a valve that's stuck nearly shut can leave other rooms HIGH, and a coarse valve is opened past its nearest step if that saves a point.
- Settings that have been off target twice aren't tried again. If an eased correction leads back to them, the full one is made. If that does too, the corrections head for the settings that they'd choose without the limit of rule 10, as far as it allows in each round, even if the rooms get worse on the way. When none of the three leads anywhere new, the system is abandoned.

### Swings
- Once a room has swung, its corrections are eased: they aim at a smaller share of its error with each crossing. At the sixth, its system is abandoned. Once a valve is known to be stuck, none of its room's crossings count, even the earlier ones.
- A crossing is in the round that first finds the room on the other side. The moves between two crossings include the one that led to the later crossing, and any return to the best settings, but none that another mode made.

### The best settings
- If two rounds are equally good, the later one is the best. The points aren't printed.
- Each system has its own best settings, since one system's valves don't move another's air. They're then measured together, so the sheet shows one round.
- A system that has used up its tries at going back to them is left where it is, and the sheet says that those aren't its best settings.

### Giving up
- Unsteady readings come before an interruption or the last round as the reason. When the corrections run out of settings to try, it's put down to swinging if any room that's off target has swung.
- A system that's abandoned for swinging keeps that reason if the valve sticks later, so the sheet may then name no room that swung.

### Going back to Normal
- The house has left Normal once another mode's first round has begun, even if nothing moved. It then always takes a round to go back, and a stuck motor is told to stay where it is.
- Going back starts each system's tries at its best settings afresh. Normal's earlier rounds count towards giving up, so a system that's still off target, with a room that has already crossed six times, is abandoned again without a correction. Settings that were off target twice still aren't tried.

### After the run
- After SIGINT, SIGTERM or SIGHUP, the program prints the sheet and then ends by that signal.
- The simulated house lasts for one run, and nothing is saved.
