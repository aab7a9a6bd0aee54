// Why a mission resumes as it was: between routines, flight and the camera depend only on which
// scopes are open, and a mission resumes in the scopes that it was suspended in.

part of proved

// A toggle's level is how many more times it has been turned on than off.
table Toggle | on: Action    | off: Action {
  flight     | :take_off     | :land
  camera     | :start_camera | :stop_camera
}

spec fn Toggle.level_after(self, actions: [Action]) -> Int {
  actions.count_of(@on) - actions.count_of(@off)
}

spec fn Toggle.level_in(self, open: [ScopeId], script: Script) -> Int {
  innermost = open.last() else return 0
  outer = open[..open.size - 1]
  level = @level_in(outer, script)
  scope = script.scopes.get(Int(innermost)) else return level
  if outer.has(innermost) { level } else { level + @level_after(scope.entry) }
}

spec fn Toggle.level_seen_by(self, observer: Observer, script: Script) -> Int {
  @level_in(observer.open, script) + @level_after(observer.sent.map(sent => sent.action))
}

spec fn Toggle.level_between(self, start: DroneState, now: DroneState) -> Int {
  match self {
    :flight => Int(now.0) - Int(start.0)
    :camera => Int(now.1) - Int(start.1)
  }
}

// Whether the drone's state is the one that the events so far lead to.
spec fn events_lead_to(
  observer: Observer,
  script: Script,
  start: DroneState,
  now: DroneState,
) -> Bool {
  Toggle.flight.level_between(start, now) == Toggle.flight.level_seen_by(observer, script)
    and Toggle.camera.level_between(start, now) == Toggle.camera.level_seen_by(observer, script)
}

// Whether each run that has been suspended was then in the state that its scopes lead to.
spec fn DroneLog.remembers(self, observer: Observer, script: Script, start: DroneState) -> Bool {
  every run, bookmark in observer.bookmarks {
    bookmark.suspended_with is none
      or (@suspended_with.get(run) is some(state)
        and Toggle.flight.level_between(start, state)
          == Toggle.flight.level_in(bookmark.scopes, script)
        and Toggle.camera.level_between(start, state)
          == Toggle.camera.level_in(bookmark.scopes, script))
  }
}

spec fn Toggle.change_by(self, outcome: Outcome) -> Int {
  if outcome is :emitted(some(:command(:act(action)))) { @level_after([action]) } else { 0 }
}

proof fn only_actions_change_the_level(
  observer: Observer,
  event: Event?,
  script: Script,
  toggle: Toggle,
) {
  require observer.allows(event, script)
  claim toggle.level_seen_by(observer.after(event), script)
    == toggle.level_seen_by(observer, script) + toggle.change_by(:emitted(event))
}

// The outcome took the drone from `was` to `state`.
proof fn drone_log_follows(
  log: DroneLog,
  earlier: Session,
  now: Session,
  outcome: Outcome,
  script: Script,
  start: DroneState,
  was: DroneState,
  state: DroneState,
) {
  require now.follows(earlier, outcome, script)
  require events_lead_to(earlier.observer, script, start, was),
    log.remembers(earlier.observer, script, start)
  require Toggle.flight.level_between(was, state) == Toggle.flight.change_by(outcome)
  require Toggle.camera.level_between(was, state) == Toggle.camera.change_by(outcome)

  claim events_lead_to(now.observer, script, start, state)
  claim log.after(outcome, was).remembers(now.observer, script, start)
  claim if outcome is :emitted(some(:resumed(run))) { log.suspended_with.get(run) == state }

  if outcome is :emitted(event) {
    only_actions_change_the_level(earlier.observer, event, script, :flight)
    only_actions_change_the_level(earlier.observer, event, script, :camera)
  }
}
