# Notes

## Open questions
None.

## Rules that must always hold
1. A scope is never entered twice without an exit between, nor exited without an entry. Whenever the
   machine has no next event, every scope has been exited.
2. A switch exits the old mission's scopes from the inside out, and enters the new one's from the
   outside in. It leaves the scopes that they share alone.
3. An entry or exit routine is never cut short. Requests and controls take effect when it ends.
4. A resumed run has exactly the settings that it was suspended with. So long as the drone has
   refused no command except for its charge, flight and the camera are as they were too.
5. However runs are interrupted, canceled, held or reordered, each takes its own actions in order,
   with none lost or repeated, until it finishes or is canceled. It takes none while it's held, or
   after it's canceled. An action that's reported as not done doesn't count as taken: it's the run's
   next, and is sent again with the scopes and settings that it first had.
6. Each point of a run's own steps is sent moved by the sum of the shifts accepted for that run so
   far. Nothing else moves a point, and shifts change nothing else in the events, so entry and exit
   routines keep their points.
7. Whenever the machine has no next event, each accepted run is either still held or has been
   announced as over exactly once, as finished or as canceled.
8. A mission that has been accepted doesn't fail in flight on an offset or an id.
9. If a new drone can fly each mission alone, then however they interrupt one another, it never
   refuses a command for any reason but its charge.
10. A switch costs only the scopes that differ, however deep the shared scopes or the saved stack,
    and in whatever order runs resume. One that's interrupted may have paid for its whole plan.
11. Choosing the next run may cost the logarithm of the number of runs, and so may a control, on
    average. Canceling may also pay to free the run's saved calls. The cost of reporting an action
    as not done doesn't grow with saved calls or other runs.
12. Memory doesn't grow with the number of runs announced as over, even while others stay held.

## Other rules
- A switch can itself be interrupted between two entry or exit routines. The next one starts from
  there.
- A run resumes in all the scopes that it was suspended in, even if its next step closes them.
- A running run that has nothing left to do finishes, even if it's held or outranked, unless it's
  canceled first.
- A running run is only suspended if it's still held or outranked when the machine next chooses.
- News of a cancellation comes next, or straight after the news of an entry or exit that has sent a
  command. Several come in the order that they were canceled. No new entry begins for a canceled
  run.
- Holding a held run, releasing one that isn't held, or giving a run its present urgency doesn't
  put it behind its equals. A held run stays held when its urgency changes.
- The list of runs has first those that aren't held, in the order that they'd be chosen, and then
  the held ones by number.
- The scopes that a mission begins and ends in can be shared with the missions before and after it.
  One that it closes partway through is really exited, even if a suspended run has it open.
- A scope inside itself applies its settings, and runs no entry or exit routine.
- A scope's settings are sent before its entry routine, and put back after its exit routine. If a
  scope names a setting twice, the last one counts.
- Each exit puts its settings back before the next entry. So from a scope at 100 m to one at 120 m,
  the drone is first sent to the height outside both.
- The points in entry and exit routines are measured from (0, 0).
- Steps can only call routines that were added earlier, so there's no recursion. A machine's script
  is fixed.
- To judge whether steps or a request go too far, their offsets are added up without their signs,
  each along its longer axis. A run's shifts are added to its origin with their signs, so they can
  cancel out.
- A run that has no points left can still be shifted. One that's over is refused as over, however
  far the shift.
