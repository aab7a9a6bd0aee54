// What a machine emits: commands for the drone, and news of scopes and missions for its caller.

import ./commands { Command }
import ./script { MissionId, ScopeId }

// One request to fly a mission. A machine numbers its requests from 0.
pub data Run { mission: MissionId, number: Int }

// Where the news so far leaves a run.
pub type Progress = unstarted | running | suspended

// A line in the list of a machine's runs.
pub data RunStatus { run: Run, urgency: Int, is_held: Bool, progress: Progress }

pub type Event =
  | command(Command)
  // The last command of the scope's entry or exit has been emitted.
  | entered(ScopeId)
  | exited(ScopeId)
  // A scope was opened or closed inside itself, which changes settings and runs no routine.
  | nested(ScopeId)
  | unnested(ScopeId)
  // The drone is in the scopes that the mission begins with.
  | started(Run)
  // The mission has no more to do. The switch that follows exits its scopes, unless they're shared.
  | finished(Run)
  // The run takes no more steps, and never finishes. The switch that follows is as for `finished`.
  | canceled(Run)
  // The run is held, or another goes before it. None of its scopes has been exited for that yet.
  | suspended(Run)
  // The drone is back in the scopes that it was in when the mission was suspended.
  | resumed(Run)
