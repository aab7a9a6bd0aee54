# Notes

## Open questions
- **Should a switch go straight from one height to the next?** Here each exit puts its settings back
  before the next entry. So from a scope at 100 m to one at 120 m, the drone is first sent to the
  height outside both, which by default is 30 m. It could skip a value that no action uses.
- **When do two missions share a scope?** SPEC.md doesn't say. Here they share it if both reach it
  through the same scopes in the same order. A scope that they nest differently lies below their
  shared ancestor, so a switch exits it and enters it again. So the drone lands between [flight,
  camera] and [camera, flight], and the camera restarts on the way to [flight, flight, camera].
- **What if a call opens a scope that's already open?** Running its entry twice would break the
  alternation, so the inner use applies the scope's settings and runs neither routine.
- **Is the drone's position a setting?** Here it isn't, and a resumed mission isn't flown back.
  A photograph names its own place, so an interruption can't move it. A landing doesn't, so a
  mission that's interrupted after a step flies it home lands wherever the interruption left it.
  Flying home and landing in one exit routine is safe.
- **May a switch's cost depend on the queue?** SPEC.md says that it costs only the scopes that differ.
  Here, choosing the next mission also takes time by the logarithm of the number that are waiting.
- **How large can a script be?** SPEC.md doesn't say. Here switches are kept cheap with memory, which
  can grow much faster than the script does. README.md has the sizes.

## Rules that must always hold
1. A scope is never entered twice without an exit between, nor exited without an entry. When no
   mission is left, every scope has been exited.
2. A switch exits the old mission's scopes from the inside out, and enters the new one's from the
   outside in. It leaves the scopes that they share alone.
3. An entry or exit routine is never cut short. A more urgent mission takes over when it ends.
4. A resumed mission has exactly the settings that it had before.
5. An interrupted mission goes on where it stopped. No action is lost or repeated, and no point that
   an action names is moved.
6. A switch costs only the scopes that differ, however deep the shared scopes or the saved stack.
   It never goes through all the waiting missions.
7. A mission that has been accepted doesn't fail in flight on an offset or an id.
8. So long as the drone has obeyed every command, a mission resumes with the camera on or off, and
   the drone in the air or on the ground, just as when it was suspended.
9. If a new drone can fly each mission alone, then however they interrupt one another, it never
   refuses a command for any reason but its charge.

## Other rules
- Missions of equal urgency fly in the order of their requests, and a suspended one keeps its place.
- A switch can itself be interrupted between two routines. The next one starts from there.
- A mission resumes in all the scopes that it was suspended in, even if its next step closes them.
- A running mission that has nothing left to do finishes, even if a more urgent one is waiting.
- The scopes that a mission begins and ends in can be shared with the missions before and after it.
  One that it closes partway through is really exited, even if a suspended mission has it open.
- A scope's settings are sent before its entry routine, and put back after its exit routine. Only
  values that change are sent. If a scope names a setting twice, the last one counts.
- Entry and exit routines are lists of actions, with points measured from (0, 0). They make no calls.
- A routine can only call earlier ones, so there's no recursion. A machine's script is fixed.
- A routine or request is refused if its offsets could pass 2,147,483,647 m. They're added up
  without their signs, each along its longer axis.
- If several steps are at fault, the first of them gives the reason for the refusal.
- An id that's out of range for the script is refused. One from another script that happens to be in
  range isn't noticed.
