// What a caller would write down as it flew, in order to check the rules in proved.stet.

part of proved

// Whether the drone is flying, and whether its camera is on.
type DroneState = (Bool, Bool)

spec fn state_of(drone: Drone) -> DroneState { (drone.is_flying, drone.is_camera_on) }

// The drone's state when each run was last suspended.
spec data DroneLog { suspended_with: SpecMap<Run, DroneState> = SpecMap<Run, DroneState>() }

spec fn DroneLog.after(self, outcome: Outcome, state: DroneState) -> DroneLog {
  :emitted(some(:suspended(run))) = outcome else return self
  DroneLog { suspended_with: @suspended_with.with_entry(run, state) }
}

// The runs that have been accepted, held, and announced as over.
spec data RunLog {
  accepted: List<Run> = [],
  is_held: SpecMap<Run, Bool> = SpecMap<Run, Bool>(),
  ended: List<Run> = [],
}

spec fn RunLog.after(self, outcome: Outcome) -> RunLog {
  match outcome {
    :requested(run, _, _) => RunLog { ..self, accepted: @accepted + [run] }
    :controlled(:hold, run) => RunLog { ..self, is_held: @is_held.with_entry(run, true) }
    :controlled(:release | :cancel, run) => RunLog {
      ..self,
      is_held: @is_held.with_entry(run, false),
    }
    :emitted(some(:finished(run) | :canceled(run))) => RunLog { ..self, ended: @ended + [run] }
    else => self
  }
}

spec fn RunLog.is_settled(self) -> Bool {
  every run: Run {
    @ended.count_of(run) == Int(@accepted.has(run))
      or (@ended.count_of(run) == 0 and @is_held.get(run) == true)
  }
}

// The origin of each run's request, plus its shifts.
spec data OriginLog { origins: SpecMap<Run, Total> = SpecMap<Run, Total>() }

spec fn OriginLog.after(self, outcome: Outcome) -> OriginLog {
  match outcome {
    :requested(run, _, origin) => OriginLog { origins: @origins.with_entry(run, origin.total()) }
    :shifted(run, offset) => {
      origin = @origins.get(run) else return self
      OriginLog { origins: @origins.with_entry(run, origin.plus(offset)) }
    }
    else => self
  }
}

// The action that the session has just emitted, unless it's part of an entry or exit routine.
spec fn own_action(outcome: Outcome, session: Session) -> Action? {
  :emitted(some(:command(:act(action)))) = outcome else return none
  if session.machine.is_crossing() { none } else { action }
}

// One of a run's own actions as it was sent, and the sum of the run's shifts since.
spec data Attempt {
  action: Action,
  scopes: List<ScopeId>,
  settings: Settings,
  shifts: Total = Total {},
}

// The runs' own actions that have been sent, and don't yet count as done.
spec data ActionLog {
  attempts: SpecMap<Run, Attempt> = SpecMap<Run, Attempt>(),
  // The run whose attempt is the latest event, and hasn't been reported. The others all have been.
  acting: Run? = none,
}

spec fn ActionLog.reported(self) -> SpecMap<Run, Attempt> {
  if @acting is some(run) { @attempts.without(run) } else { @attempts }
}

spec fn ActionLog.after(self, outcome: Outcome, session: Session) -> ActionLog {
  if own_action(outcome, session) is some(action) and session.observer.running is some(run) {
    attempt = Attempt { action, scopes: session.observer.open, settings: session.observer.settings }
    return ActionLog { attempts: @reported().with_entry(run, attempt), acting: run }
  }

  match outcome {
    :emitted(some(:canceled(run))) => ActionLog { attempts: @reported().without(run) }
    :emitted(_) => ActionLog { attempts: @reported() }
    :reported => ActionLog { ..self, acting: none }
    :shifted(run, offset) => {
      attempt = @attempts.get(run) else return self
      shifted = Attempt { ..attempt, shifts: attempt.shifts.plus(offset) }
      ActionLog { ..self, attempts: @attempts.with_entry(run, shifted) }
    }
    else => self
  }
}

// Whether the running run may take `action`. If it has one that was reported, it has to be that.
spec fn ActionLog.allows(self, action: Action, observer: Observer) -> Bool {
  run = observer.running else return false
  first = @reported().get(run) else return true
  action.is_moved_from(first.action, first.shifts)
    and observer.open == first.scopes
    and observer.settings == first.settings
}
