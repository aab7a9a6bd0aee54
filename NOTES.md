# Notes

## Open questions
None.

## Rules that must always hold
1. A scope is never entered twice without an exit between, nor exited without an entry. Whenever the
   machine has no next event, every scope has been exited.
2. A switch exits the old mission's scopes from the inside out, and enters the new one's from the
   outside in. It leaves the scopes that they share alone.
3. An entry or exit routine is never cut short. Requests and controls take effect when it ends.
4. A resumed mission has exactly the settings that it had before.
5. However runs are interrupted, canceled, held or reordered, each takes its own actions in order,
   with none lost or repeated, and none moved except by rule 13, until it finishes or is canceled.
   That leaves out those reported as not done, so a run that finishes has sent each of its actions
   exactly once apart from those. It takes none while it's held, or after it's canceled.
6. A switch costs only the scopes that differ, however deep the shared scopes or the saved stack,
   and in whatever order runs resume. Choosing the next mission may also cost the logarithm of the
   number waiting, and a switch that's interrupted may have paid for its whole plan.
7. A mission that has been accepted doesn't fail in flight on an offset or an id.
8. So long as the drone has refused no command except for its charge, a mission resumes with the
   camera on or off, and the drone in the air or on the ground, just as when it was suspended.
9. If a new drone can fly each mission alone, then however they interrupt one another, it never
   refuses a command for any reason but its charge.
10. Whenever the machine has no next event, each accepted run is either still held or has been
    reported over exactly once, as finished or as canceled.
11. A control may cost the logarithm of the number of runs, on average, and canceling may also pay
    to free the run's saved calls. The cost of a report doesn't grow with saved calls or other runs.
12. Memory doesn't grow with the number of runs reported over, even while others stay held.
13. Each point of a run's own steps is sent moved by the sum of the shifts accepted for that run so
    far. No other point moves, so entry and exit routines keep theirs.
14. Apart from those points, the events are exactly those that there would be without the shifts.
15. An action that's reported as not done is its run's next, and is sent again with the scopes and
    settings that it first had.

## Other rules
- Missions of equal urgency fly in the order of their requests, and a suspended one keeps its place.
  One that's released or given a different urgency goes behind its equals, even if it's running.
- A switch can itself be interrupted between two routines. The next one starts from there.
- A mission resumes in all the scopes that it was suspended in, even if its next step closes them.
- A running mission that has nothing left to do finishes, even if it's held or outranked. If it's
  canceled first, it's reported as canceled.
- A running mission is only suspended if it's still held or outranked when the machine next chooses.
- News of a cancellation comes next, or straight after the news of an entry or exit that has sent a
  command. Several come in the order that they were canceled. No new entry begins for a canceled
  run.
- Holding a held run, releasing one that isn't held, or giving a run its present urgency changes
  nothing. A held run stays held when its urgency changes.
- A shift has no news, sends no command and leaves the list of runs as it was. A run that has no
  points left can still be shifted.
- A report that an action wasn't done has no news, sends no command and leaves the list of runs as
  it was. Canceling another run doesn't stop it being accepted, until the news of that has come.
- The controls refuse a run that has been canceled or reported finished, or that the machine never
  returned. The list has all the others: first those not held, in the order that they'd be chosen,
  and then the held ones by number.
- The scopes that a mission begins and ends in can be shared with the missions before and after it.
  One that it closes partway through is really exited, even if a suspended mission has it open.
- A scope that two missions nest differently isn't shared, so a switch exits it and enters it again.
  The drone lands between [flight, camera] and [camera, flight].
- A scope inside itself applies its settings and runs no routine.
- Each exit puts its settings back before the next entry. So from a scope at 100 m to one at 120 m,
  the drone is first sent to the height outside both.
- A scope's settings are sent before its entry routine, and put back after its exit routine. Only
  values that change are sent. If a scope names a setting twice, the last one counts.
- Entry and exit routines are lists of actions, with points measured from (0, 0). They make no calls.
- A routine can only call earlier ones, so there's no recursion. A machine's script is fixed.
- A routine or request is refused if its offsets could pass 2,147,483,647 m. They're added up
  without their signs, each along its longer axis.
- A shift is refused as too far if a request for the run's mission would be, at the run's origin
  plus all its shifts. That sum keeps its signs, so shifts can cancel out. A run that's over is
  refused as over, however far the shift.
