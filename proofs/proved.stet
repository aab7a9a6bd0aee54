// Why a mission resumes as it was: between routines, flight and the camera depend only on which
// scopes are open, and a mission resumes in the scopes that it was suspended in. And then, why each
// run ends once, why its points move by its shifts, and why a reported action comes back.

part of proved

// A toggle's level is how many more times it has been turned on than off.
table Toggle | on: Action    | off: Action {
  flight     | :take_off     | :land
  camera     | :start_camera | :stop_camera
}

// Whether the drone is flying, and whether its camera is on.
type State = (Bool, Bool)

spec fn Toggle.level_after(self, actions: [Action]) -> Int {
  actions.count_of(@on) - actions.count_of(@off)
}

spec fn Toggle.level_in(self, open: [ScopeId], script: Script) -> Int {
  innermost = open.last() else return 0
  outer = open[..open.size - 1]
  level = @level_in(outer, script)
  scope = script.scopes.get(Int(innermost)) else return level
  if outer.has(innermost) { level } else { level + @level_after(scope.entry) }
}

spec fn Toggle.level_seen_by(self, observer: Observer, script: Script) -> Int {
  @level_in(observer.open, script) + @level_after(observer.sent.map(sent => sent.action))
}

spec fn Toggle.level_between(self, start: State, now: State) -> Int {
  match self {
    :flight => Int(now.0) - Int(start.0)
    :camera => Int(now.1) - Int(start.1)
  }
}

// Whether the drone's state is the one that the events so far lead to.
spec fn follows(observer: Observer, script: Script, start: State, now: State) -> Bool {
  Toggle.flight.level_between(start, now) == Toggle.flight.level_seen_by(observer, script)
    and Toggle.camera.level_between(start, now) == Toggle.camera.level_seen_by(observer, script)
}

// Whether each run that has been suspended was then in the state that its scopes lead to.
spec fn remembers(
  observer: Observer,
  script: Script,
  start: State,
  states: SpecMap<Run, State>,
) -> Bool {
  every run, bookmark in observer.bookmarks {
    bookmark.suspended_with is none
      or (states.get(run) is some(state)
        and Toggle.flight.level_between(start, state)
          == Toggle.flight.level_in(bookmark.scopes, script)
        and Toggle.camera.level_between(start, state)
          == Toggle.camera.level_in(bookmark.scopes, script))
  }
}

proof fn only_actions_change_the_level(
  observer: Observer,
  event: Event?,
  script: Script,
  toggle: Toggle,
) {
  require observer.allows(event, script)

  spec change = if event is some(:command(:act(action))) { toggle.level_after([action]) } else { 0 }
  claim toggle.level_seen_by(observer.after(event), script)
    == toggle.level_seen_by(observer, script) + change
}

// Each accepted run has a place, or is waiting for the news that it's canceled, or has ended.
spec fn RunLog.agrees_with(self, observer: Observer) -> Bool {
  every run in @accepted { run.number < observer.requests }
    and every run, place in observer.places { not place.is_held or @is_held.get(run) == true }
    and every run: Run {
      Int(observer.places.has(run)) + observer.canceled.count_of(run) + @ended.count_of(run)
        == Int(@accepted.has(run))
    }
}

proof fn log_follows_control(log: RunLog, observer: Observer, control: Control, run: Run) {
  require log.agrees_with(observer), observer.places.has(run)
  claim log.after_control(control, run).agrees_with(observer.after_control(control, run))
}

proof fn log_follows_event(log: RunLog, observer: Observer, event: Event?, script: Script) {
  require log.agrees_with(observer), observer.allows(event, script)
  claim log.after(event).agrees_with(observer.after(event))
}

spec fn has_origins(machine: Machine, totals: SpecMap<Run, Total>) -> Bool {
  every run: Run {
    if machine.origin_of(run) is some(origin) { totals.get(run) == origin }
  }
}

// Whether each attempt's run is still at the step that sent it.
spec fn ActionLog.describes(self, machine: Machine, script: Script) -> Bool {
  machine.acting_run() == @acting and every run, attempt in @attempts {
    machine.pending_step(run) is some(step)
      and machine.origin_of(run) is some(origin)
      and attempt.is_of(step, origin, script)
  }
}

spec fn Attempt.is_of(self, step: ActionStep, origin: Total, script: Script) -> Bool {
  unshifted = Total { east: origin.east - @shifts.east, north: origin.north - @shifts.north }
  step.is_sent_as(@action, unshifted)
    and @scopes == step.scopes
    and @settings == script.settings_in(@scopes)
}

proof fn attempts_follow_shift(
  log: ActionLog,
  earlier: Machine,
  now: Machine,
  run: Run,
  offset: Point,
  script: Script,
) {
  require log.describes(earlier, script), now.is_shift_of(earlier, run, offset)
  claim log.after_shift(run, offset).describes(now, script)

  prove every other: Run { now.pending_step(other) == earlier.pending_step(other) }
}

proof fn attempts_follow_event(
  log: ActionLog,
  earlier: Machine,
  now: Machine,
  event: Event?,
  observer: Observer,
  script: Script,
) {
  require log.describes(earlier, script), now.keeps_runs_in_place(earlier, event)
  require now.sends_pending_step(event), now.flies(script), now.agrees_with(observer.after(event))

  claim log.allows(event, now.is_crossing(), observer)
  claim log.after(event, now.is_crossing(), observer).describes(now, script)
}
