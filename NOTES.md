# Notes

## Open questions
None.

## Rules that must always hold
1. A scope is never entered twice without an exit between, nor exited without an entry. When no
   mission is left, every scope has been exited.
2. A switch exits the old mission's scopes from the inside out, and enters the new one's from the
   outside in. It leaves the scopes that they share alone.
3. An entry or exit routine is never cut short. A more urgent mission takes over when it ends.
4. A resumed mission has exactly the settings that it had before.
5. An interrupted mission goes on where it stopped. No action is lost or repeated, and no point that
   an action names is moved.
6. A switch costs only the scopes that differ, however deep the shared scopes or the saved stack.
   Choosing the next mission may also cost the logarithm of the number waiting, and a switch that's
   interrupted may have paid for its whole plan.
7. A mission that has been accepted doesn't fail in flight on an offset or an id.
8. So long as the drone has obeyed every command, a mission resumes with the camera on or off, and
   the drone in the air or on the ground, just as when it was suspended.
9. If a new drone can fly each mission alone, then however they interrupt one another, it never
   refuses a command for any reason but its charge.

## Other rules
- Missions of equal urgency fly in the order of their requests, and a suspended one keeps its place.
- A switch can itself be interrupted between two routines. The next one starts from there.
- A mission resumes in all the scopes that it was suspended in, even if its next step closes them.
- A running mission that has nothing left to do finishes, even if a more urgent one is waiting.
- The scopes that a mission begins and ends in can be shared with the missions before and after it.
  One that it closes partway through is really exited, even if a suspended mission has it open.
- A scope that two missions nest differently isn't shared, so a switch exits it and enters it again.
  The drone lands between [flight, camera] and [camera, flight].
- A scope inside itself applies its settings and runs no routine.
- Each exit puts its settings back before the next entry. So from a scope at 100 m to one at 120 m,
  the drone is first sent to the height outside both.
- A scope's settings are sent before its entry routine, and put back after its exit routine. Only
  values that change are sent. If a scope names a setting twice, the last one counts.
- Entry and exit routines are lists of actions, with points measured from (0, 0). They make no calls.
- A routine can only call earlier ones, so there's no recursion. A machine's script is fixed.
- A routine or request is refused if its offsets could pass 2,147,483,647 m. They're added up
  without their signs, each along its longer axis.
