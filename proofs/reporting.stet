// Why a reported action comes back: its run stays at the step that sent it until it sends that
// again, and only a shift moves the origin that the step is measured from.

part of proved

// Whether each attempt's run is still at the step that sent it.
spec fn ActionLog.describes(self, machine: Machine, script: Script) -> Bool {
  machine.acting_run() == @acting and every run, attempt in @attempts {
    machine.pending_step(run) is some(step)
      and machine.origin_of(run) is some(origin)
      and attempt.is_of(step, origin, script)
  }
}

spec fn Attempt.is_of(self, step: ActionStep, origin: Total, script: Script) -> Bool {
  unshifted = Total { east: origin.east - @shifts.east, north: origin.north - @shifts.north }
  step.is_sent_as(@action, unshifted)
    and @scopes == step.scopes
    and @settings == script.settings_in(@scopes)
}

proof fn shift_moves_only_an_origin(earlier: Machine, now: Machine, run: Run, offset: Point) {
  require now.is_shift_of(earlier, run, offset)

  claim now.acting_run() == earlier.acting_run()
  claim every other: Run { now.pending_step(other) == earlier.pending_step(other) }
  claim every other: Run {
    if earlier.origin_of(other) is some(origin) {
      now.origin_of(other) == if other == run { origin.plus(offset) } else { origin }
    }
  }
}

proof fn action_log_follows(
  log: ActionLog,
  earlier: Machine,
  now: Session,
  outcome: Outcome,
  script: Script,
) {
  require log.describes(earlier, script), now.machine.flies(script)
  require if outcome is :shifted(run, offset) { now.machine.is_shift_of(earlier, run, offset) }
  require if outcome is :emitted(event) {
    now.machine.keeps_runs_in_place(earlier, event) and now.machine.sends_pending_step(event)
  }

  claim if own_action(outcome, now) is some(action) { log.allows(action, now.observer) }
  claim if outcome is :shifted(_, _) | :emitted(_) {
    log.after(outcome, now).describes(now.machine, script)
  }

  if outcome is :shifted(run, offset) {
    shift_moves_only_an_origin(earlier, now.machine, run, offset)
  }
}
