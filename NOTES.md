# Notes

## Open questions
- **When do two missions share a scope?** SPEC.md doesn't say. Here they share it if both reach it
  through the same scopes in the same order. A scope that they nest differently lies below their
  shared ancestor, so a switch exits it and enters it again.
- **What if a call opens a scope that's already open?** Running its entry twice would break the
  alternation, so the inner use applies the scope's settings and runs neither routine.
- **Is the drone's position a setting?** Here it isn't, and a resumed mission isn't flown back.
  A photograph names its own place, so an interruption can't move it.

## Rules that must always hold
1. A scope is never entered twice without an exit between, nor exited without an entry. When no
   mission is left, every scope has been exited.
2. A switch exits the old mission's scopes from the inside out, and enters the new one's from the
   outside in. It leaves the scopes that they share alone.
3. An entry or exit routine is never cut short. A more urgent mission takes over when it ends.
4. A resumed mission has exactly the settings that it had before.
5. An interrupted mission goes on where it stopped. No action is lost, repeated or moved.
6. A switch costs only the scopes that differ, however deep the shared scopes or the saved stack.
