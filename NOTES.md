# Notes

## Open questions about the spec
- **Which settings are "best"?** Taken to be those with the fewest rooms out of tolerance, and then the least total error, with each room's error as a share of its target. Putting the worst room first would instead let one stuck valve pull every other room off its target.
- **Is "best" for the house, or for each duct system?** Taken to be for each system, since one system's valves don't move another's air. The chosen settings are then measured together, so the sheet still shows one round.
- **Does "everything has settled" include the other rooms' air?** Taken to, so one unsteady room voids that round's readings for its whole duct system.

## Rules that must always hold
1. A reading counts only if it was taken after the fan, every valve and the air on its duct system had settled.
2. No valve is ever told to go below its minimum step.
3. My house is called balanced only when every room was within tolerance in the same round.
4. However the run ends, it leaves the best measured settings that the valves can still reach.
5. The sheet shows where the valves really are and what was measured there, and names any that stuck.
6. The run always ends, even if a valve sticks, a reading never steadies or the corrections swing.
