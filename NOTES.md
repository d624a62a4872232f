# Notes

## Open questions about the spec
None.

## Rules that must always hold
1. A reading counts only if it was taken after the fan, every valve and the air on its duct system had settled.
2. No valve is ever told to go below its minimum step, in any mode, even by `--hold`. A hold below the room's `min_step` is refused with exit 2, and a message that names the room and its minimum.
3. A mode is called balanced only when every room met that mode's targets in the same round, at settings that no stuck motor rules out when the run ends. My house is called balanced only when every mode is.
4. However a run ends, short of a second Ctrl-C, its last round is Normal's. A system that isn't on its Normal targets is left at the best Normal settings that were measured and that its fan and valves can still reach, unless a stuck one keeps slipping.
5. For Normal, the sheet shows where the valves really are and what was measured there, and for another mode, that mode's last round. Every mode that was tried names any valve or fan that stuck at any time.
6. The run always ends, whatever the modes, even if a valve or a fan sticks, a reading never steadies or the corrections swing.
7. If any measured Normal settings that a system can still reach left no room short, it's never left at settings that were only measured with a room short, unless a stuck motor keeps slipping. A room is short if it gets points.
8. The reason that the sheet gives for abandoning a system was true of that system, in that mode, when it was abandoned.
9. A room whose valve is stuck or held is never said to have swung, in any mode.
10. Unless it sticks, a held valve is at the step that I chose in every round of the visit.
11. Holding a valve never excuses its room from its target. No mode is called balanced while any room is out of tolerance, even a shut one.
12. Without `--hold`, no valve is held.
13. From a room's second crossing on, a correction moves its valve at most half as far as its largest move between the room's last two crossings, rounded down, or else one step. That covers the full correction too, but not going back to the best settings or to Normal.

## Other rules
- Readings, best settings, swings and reasons belong to one mode. The rules below apply to each mode by itself, except that a motor that sticks in one is stuck in all that follow.
- Going back to Normal starts its `--rounds`, and each system's tries at its best settings, afresh, and drops the reasons for abandoning. Its earlier rounds still count, towards giving up too. So a system that's still off target, with a room that has already crossed six times, is abandoned again without a correction, and settings that missed twice still aren't tried.
- The house has left Normal once another mode's first round has begun, even if nothing moved. It then always takes a round to go back, and a stuck motor is told to stay where it is.
- A mode whose last round had a stuck motor away from where it ends the run is NOT BALANCED, and isn't tried again. The sheet says that those settings can't be reached, even if they were off target or had no readings.
- A mode's `percent` isn't applied to a room that's named in its `targets`, so it can't put that room out of range.
- Too little air counts for more than too much. A LOW room that lacks more than 5% of its target, and isn't shut, gets a point for every tenth of its target that it lacks, or part of a tenth, and other rooms get none. The best settings have the fewest points, then the fewest rooms out of tolerance, and then the least total error, with each room's error as a share of its target. A tie goes to the later round. The points aren't printed.
- The best settings are chosen for each system, since one system's valves don't move another's air. They're then measured together, so the sheet shows one round.
- With a motor that keeps slipping, ending comes before going back. A system is sent back to its best settings at most three times, and once more for each stuck motor. After that it's left where it is, and the sheet says that those aren't its best settings.
- A house that could be balanced may still be abandoned. The corrections can miss settings that would do, most often with a tight tolerance or coarse valves.
- One unsteady room voids that round's readings for its whole duct system.
- A mode's first round measures the house as it finds it, except that a valve or fan outside its limits is brought within them, and a held valve that isn't known to be stuck is sent to its step.
- Once a held valve is stuck, it's left where it is, and no later mode sends it to its step again.
- A room is shut if it's held at its `min_step`, and that isn't fully open. It goes by the hold, even if the valve sticks somewhere else. While it's LOW, it gets no points and adds nothing to the total error, but it counts as a room out of tolerance.
- If the corrections can't put every room within tolerance, but can leave only shut rooms out, and LOW, they aim for the slowest fan that puts all the rooms that aren't shut within a third of the tolerance, or failing that, within tolerance. So the fan isn't sped up for one shut room while another would stay LOW. The best settings take no account of the fan's speed, so a faster fan that was tried on the way can still be the one that's left.
- A hold's STEP is digits alone, with no sign or spaces. A room that's held twice is refused even if the steps agree.
- Every system is measured in every round, even one that's on target or abandoned. Going back to the best settings takes a round, so a run can go past `--rounds`.
- A flow exactly at the edge of the tolerance is within it. The sheet rounds errors away from zero.
- A reading is the mean of 10 samples, a second apart, that agree within 2% or 0.2 m³/h. A system is unsteady if they don't, or if a motor is seen to move during them or while the air settles. One that's unsteady three times running in one round is abandoned.
- A motor that gets no closer for 10 seconds is no longer waited for. A valve or fan that still hasn't arrived when the readings end is stuck for the rest of the run, and corrections leave it where it is. Its last command isn't taken back, so one that was only very late could still move after the run.
- A stuck valve or fan doesn't stop the house from being balanced if every room is within tolerance. The sheet still names it.
- Corrections aim for the slowest fan that puts every room within a third of the tolerance. If they can't put every room within tolerance, even leaving shut rooms LOW, they aim for the best settings, so a valve that's stuck nearly shut can leave other rooms HIGH, and a coarse valve is opened past its nearest step if that saves a point.
- A room has swung once it has crossed from too high to too low, or back, twice. Its corrections then aim at a smaller share of its error with each crossing, within the limit of rule 13, and at the sixth its system is abandoned. Once a valve is known to be stuck, none of its room's crossings count, even the earlier ones. A valve that was never sent anywhere else can't be known to be stuck, so it's treated as one that works.
- A crossing is in the round that first finds the room on the other side. The moves between two crossings include the one that led to the later crossing, and any return to the best settings, but none that another mode made. If the valve didn't move between them, it may go one step at a time.
- Settings that have missed twice aren't tried again. If an eased correction leads back to them, the full one is made. If that does too, the corrections head for the settings that they'd choose without rule 13, as far as it allows in each round, even if the rooms get worse on the way. When none of the three leads anywhere new, the system is abandoned.
- A system keeps the first reason that it's given for being abandoned, until the house goes back to Normal. One that's abandoned for swinging keeps that reason if the valve sticks later, so the sheet may then name no room that swung. Unsteady readings come before an interruption or the last round. When the corrections run out of settings to try, it's put down to swinging if any room that's off target has swung.
- Each room has one valve. Room names must differ across the house, and so must system names and mode names, whatever their case.
- A name is one line that isn't blank, with no control characters or direction marks, and the refusal says so.
- A plan is refused if it has an unknown field, a number outside the wide ranges in src/plan.stet, or ducts nested over 256 deep.
- After SIGINT, SIGTERM or SIGHUP, the program prints the sheet and then ends by that signal.
- The simulated house lasts for one run, and nothing is saved.
