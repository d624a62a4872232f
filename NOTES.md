# Notes

## Open questions about the spec
- **What if a system is abandoned for swinging, and the valve that swung then jams on the way back to the best settings?** Taken to keep its first reason, since the valve wasn't known to be stuck then, and the corrections did swing. Its room gets no note about swinging, so the sheet may name no room that swung. The alternative is to change the reason to "no better settings were found".

## Rules that must always hold
1. A reading counts only if it was taken after the fan, every valve and the air on its duct system had settled.
2. No valve is ever told to go below its minimum step.
3. My house is called balanced only when every room was within tolerance in the same round.
4. A system that isn't on target is left at the best measured settings that its fan and valves can still reach, unless a stuck one keeps slipping.
5. The sheet shows where the valves really are and what was measured there, and names any valve or fan that stuck.
6. The run always ends, even if a valve or a fan sticks, a reading never steadies or the corrections swing.
7. If any measured settings that a system can still reach left no room LOW, it's never left at settings that were only measured with a room LOW, unless a stuck motor keeps slipping.
8. The reason that the sheet gives for abandoning a system is true of that system.
9. A room whose valve is stuck is never said to have swung.

## Other rules
- Too little air counts for more than too much. A LOW room gets a point for every tenth of its target that it lacks, or part of a tenth, and other rooms get none. The best settings have the fewest points, then the fewest rooms out of tolerance, and then the least total error, with each room's error as a share of its target. A tie goes to the later round. The points aren't printed.
- The best settings are chosen for each system, since one system's valves don't move another's air. They're then measured together, so the sheet shows one round.
- With a motor that keeps slipping, ending comes before going back. A system is sent back to its best settings at most three times, and once more for each stuck motor. After that it's left where it is, and the sheet says that those aren't its best settings.
- A house that could be balanced may still be abandoned. The corrections can miss settings that would do, most often with a tight tolerance or coarse valves.
- One unsteady room voids that round's readings for its whole duct system.
- The first round measures the house as found, except that a valve or fan outside its limits is brought within them.
- Every system is measured in every round, even one that's on target or abandoned. Going back to the best settings takes a round, so a run can go past `--rounds`.
- A flow exactly at the edge of the tolerance is within it. The sheet rounds errors away from zero.
- A reading is the mean of 10 samples, a second apart, that agree within 2% or 0.2 m³/h. A system is unsteady if they don't, or if a motor is seen to move during them or while the air settles. One that's unsteady three times running in one round is abandoned.
- A motor that gets no closer for 10 seconds is no longer waited for. A valve or fan that still hasn't arrived when the readings end is stuck for the rest of the run, and corrections leave it where it is. Its last command isn't taken back, so one that was only very late could still move after the run.
- A stuck valve or fan doesn't stop the house from being balanced if every room is within tolerance. The sheet still names it.
- Corrections aim for the slowest fan that puts every room within a third of the tolerance. If they can't put every room within tolerance, they aim for the best settings, so a valve that's stuck nearly shut can leave other rooms HIGH, and a coarse valve is opened past its nearest step if that saves a point.
- A room has swung once it has crossed from too high to too low, or back, twice. Its corrections then shrink with each crossing, and at the sixth its system is abandoned. Once a valve is known to be stuck, none of its room's crossings count, even the earlier ones. A valve that was never sent anywhere else can't be known to be stuck, so it's treated as one that works.
- Settings that have missed twice aren't tried again. If an eased correction leads back to them, the full one is made, and if that does too, the system is abandoned.
- A system keeps the first reason that it's given for being abandoned. Unsteady readings come before an interruption or the last round. When the corrections run out of settings to try, it's put down to swinging if any room that's off target has swung.
- Each room has one valve. Room names must differ across the house, and so must system names, whatever their case.
- A plan is refused if it has an unknown field, a number outside the wide ranges in src/plan.stet, or ducts nested over 256 deep.
- After SIGINT, SIGTERM or SIGHUP, the program prints the sheet and then ends by that signal.
- The simulated house lasts for one run, and nothing is saved.
