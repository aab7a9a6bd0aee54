// What a machine emits: commands for the drone, and news of scopes and missions for its caller.

import ./commands { Command }
import ./script { ScopeId }

pub type Event =
  | command(Command)
  // The last command of the scope's entry or exit has been emitted.
  | entered(ScopeId)
  | exited(ScopeId)
  // A scope was opened or closed inside itself, which changes settings and runs no routine.
  | nested(ScopeId)
  | unnested(ScopeId)
