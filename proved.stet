// The claims about a machine's whole life. Nothing calls this: it's here to be proved.

part proofs/proved

import ./call_stack { ActionStep }
import ./commands { Action, Point, Settings, Total }
import ./drone { Drone }
import ./events { Event, Run }
import ./machine { Machine }
import ./observer { Control, Observer }
import ./scope_tree { next_id }
import ./script { MissionId, Refusal, ScopeId, Script }

pub type Operation =
  | request(MissionId, Int, Point)
  | control(Control, Run)
  | shift(Run, Point)
  | report
  | next

fn use_control(edit machine: Machine, control: Control, run: Run) fails Refusal {
  claim machine.obeys(old machine, control, run, succeeds)

  match control {
    :cancel => machine.cancel(run)
    :hold => machine.hold(run)
    :release => machine.release(run)
    :set_urgency(urgency) => machine.set_urgency(run, urgency)
  }
}

// For any script, and any requests, controls and reports at any times, every event keeps the rules
// in observer.stet.
pub fn every_flight_keeps_the_rules(script: Script, operations: [Operation]) -> ProofOnly<Bool> {
  claim result

  var machine = Machine.new(script)
  spec var observer = Observer { settings: script.defaults }
  spec var is_allowed = true
  for operation in operations {
    invariant is_allowed and machine.flies(script) and machine.agrees_with(observer)

    match operation {
      :request(mission, urgency, origin) => {
        _run = machine.request(mission, urgency, origin) catch _ { continue }
        spec is_allowed = is_allowed and _run.number == observer.requests
        spec observer = observer.after_request(_run, urgency, machine.first_scopes(mission))
      }
      :control(control, run) => {
        use_control(edit machine, control, run) catch _ {
          spec is_allowed = is_allowed and not observer.places.has(run)
          continue
        }

        spec is_allowed = is_allowed and observer.places.has(run)
        spec observer = observer.after_control(control, run)
      }
      :shift(run, offset) => machine.shift(run, offset) catch _ { continue }
      :report => machine.report_not_done() catch _ { continue }
      :next => {
        _event = machine.next()
        spec is_allowed = is_allowed and observer.allows(_event, script)
        spec observer = observer.after(_event)
      }
    }
  }

  proof_only(is_allowed)
}

// Until the drone refuses a command for anything but its charge, every mission resumes with the
// drone in the air or on the ground, and its camera on or off, just as when it was last suspended.
pub fn every_mission_resumes_as_it_was(
  script: Script,
  operations: [Operation],
  take drone: Drone,
) -> ProofOnly<Bool> {
  claim result

  var machine = Machine.new(script)
  spec var suspended_with = SpecMap<Run, (Bool, Bool)>()
  spec var is_as_it_was = true
  spec var observer = Observer { settings: script.defaults }
  spec start = (drone.is_flying, drone.is_camera_on)
  for operation in operations {
    invariant is_as_it_was and machine.flies(script) and machine.agrees_with(observer)
    invariant follows(observer, script, start, (drone.is_flying, drone.is_camera_on))
    invariant remembers(observer, script, start, suspended_with)

    match operation {
      :request(mission, urgency, origin) => {
        _run = machine.request(mission, urgency, origin) catch _ { continue }
        spec observer = observer.after_request(_run, urgency, machine.first_scopes(mission))
      }
      :control(control, run) => {
        use_control(edit machine, control, run) catch _ { continue }
        spec observer = observer.after_control(control, run)
      }
      :shift(run, offset) => machine.shift(run, offset) catch _ { continue }
      :report => machine.report_not_done() catch _ { continue }
      :next => {
        event = machine.next()
        if event is some(:command(command)) {
          drone.obey(command) catch fault {
            if fault is not :battery_too_low { break }
          }
        }

        spec state = (drone.is_flying, drone.is_camera_on)
        if event is some(:suspended(_run)) {
          spec suspended_with = suspended_with.with_entry(_run, state)
        }

        if event is some(:resumed(_run)) {
          spec is_as_it_was = is_as_it_was and suspended_with.get(_run) == state
        }

        proof only_actions_change_the_level(observer, event, script, :flight)
        proof only_actions_change_the_level(observer, event, script, :camera)
        prove if event is some(:suspended(_)) {
          observer.after(event).open == observer.open and observer.after(event).sent.is_empty()
        }

        spec observer = observer.after(event)
        prove follows(observer, script, start, state)
        prove remembers(observer, script, start, suspended_with)
      }
    }
  }

  proof_only(is_as_it_was)
}

// Whenever there's no next event, each accepted run is still held, or has been announced as over
// exactly once. No other run ever is.
pub fn every_run_ends_once(script: Script, operations: [Operation]) -> ProofOnly<Bool> {
  claim result

  var machine = Machine.new(script)
  spec var log = RunLog {}
  spec var is_settled = true
  spec var observer = Observer { settings: script.defaults }
  for operation in operations {
    invariant is_settled and machine.flies(script) and machine.agrees_with(observer)
    invariant log.agrees_with(observer)

    match operation {
      :request(mission, urgency, origin) => {
        _run = machine.request(mission, urgency, origin) catch _ { continue }
        spec log = log.after_request(_run)
        spec observer = observer.after_request(_run, urgency, machine.first_scopes(mission))
      }
      :control(control, run) => {
        use_control(edit machine, control, run) catch _ { continue }
        proof log_follows_control(log, observer, control, run)
        spec log = log.after_control(control, run)
        spec observer = observer.after_control(control, run)
      }
      :shift(run, offset) => machine.shift(run, offset) catch _ { continue }
      :report => machine.report_not_done() catch _ { continue }
      :next => {
        _event = machine.next()
        spec is_settled = is_settled and (_event is not none or log.is_settled())
        proof log_follows_event(log, observer, _event, script)
        spec log = log.after(_event)
        spec observer = observer.after(_event)
      }
    }
  }

  proof_only(is_settled)
}

// What a caller would write down about its runs.
spec data RunLog {
  accepted: List<Run> = [],
  is_held: SpecMap<Run, Bool> = SpecMap<Run, Bool>(),
  ended: List<Run> = [],
}

spec fn RunLog.after_request(self, run: Run) -> RunLog {
  RunLog { ..self, accepted: @accepted + [run] }
}

spec fn RunLog.after_control(self, control: Control, run: Run) -> RunLog {
  if control is :set_urgency(_) { return self }
  RunLog { ..self, is_held: @is_held.with_entry(run, control is :hold) }
}

spec fn RunLog.after(self, event: Event?) -> RunLog {
  some(:finished(run) | :canceled(run)) = event else return self
  RunLog { ..self, ended: @ended + [run] }
}

spec fn RunLog.is_settled(self) -> Bool {
  every run: Run {
    @ended.count_of(run) == Int(@accepted.has(run))
      or (@ended.count_of(run) == 0 and @is_held.get(run) == true)
  }
}

// Each action of a run's own steps is measured from the origin of its request, plus the sum of the
// shifts accepted for it so far.
pub fn every_point_moves_by_its_shifts(script: Script, operations: [Operation]) -> ProofOnly<Bool> {
  claim result

  var machine = Machine.new(script)
  spec var totals = SpecMap<Run, Total>()
  spec var is_in_place = true
  spec var observer = Observer { settings: script.defaults }
  for operation in operations {
    invariant is_in_place and machine.agrees_with(observer) and has_origins(machine, totals)

    match operation {
      :request(mission, urgency, origin) => {
        _run = machine.request(mission, urgency, origin) catch _ { continue }
        spec totals = totals.with_entry(_run, origin.total())
        spec observer = observer.after_request(_run, urgency, machine.first_scopes(mission))
      }
      :control(control, run) => {
        use_control(edit machine, control, run) catch _ { continue }
        spec observer = observer.after_control(control, run)
      }
      :shift(run, offset) => {
        machine.shift(run, offset) catch _ { continue }
        spec totals = totals.with_entry(run, (totals.get(run) else Total {}).plus(offset))
      }
      :report => machine.report_not_done() catch _ { continue }
      :next => {
        _event = machine.next()
        spec is_in_place = is_in_place
          and if _event is some(:command(:act(action))) and not machine.is_crossing() {
            observer.running is some(run)
              and totals.get(run) is some(total)
              and machine.acting_run() == run
              and machine.pending_step(run) is some(step)
              and step.is_sent_as(action, total)
          }

        spec observer = observer.after(_event)
      }
    }
  }

  proof_only(is_in_place)
}

// A report is accepted just when the latest event is an unreported action of a run's own steps, and
// that run hasn't been canceled. The run then doesn't finish before its next action, which is the
// same one, moved by the shifts since, and in the same scopes and settings.
pub fn every_reported_action_comes_back(
  script: Script,
  operations: [Operation],
) -> ProofOnly<Bool> {
  claim result

  var machine = Machine.new(script)
  spec var log = ActionLog {}
  spec var is_right = true
  spec var observer = Observer { settings: script.defaults }
  for operation in operations {
    invariant is_right and machine.flies(script) and machine.agrees_with(observer)
    invariant log.describes(machine, script)

    match operation {
      :request(mission, urgency, origin) => {
        _run = machine.request(mission, urgency, origin) catch _ { continue }
        spec observer = observer.after_request(_run, urgency, machine.first_scopes(mission))
      }
      :control(control, run) => {
        use_control(edit machine, control, run) catch _ { continue }
        spec observer = observer.after_control(control, run)
      }
      :shift(run, offset) => {
        spec earlier = machine
        machine.shift(run, offset) catch _ { continue }
        proof attempts_follow_shift(log, earlier, machine, run, offset, script)
        spec log = log.after_shift(run, offset)
      }
      :report => {
        spec is_due = log.acting is some(run) and observer.places.has(run)
        machine.report_not_done() catch _ {
          spec is_right = is_right and not is_due
          continue
        }

        spec is_right = is_right and is_due
        spec log = ActionLog { ..log, acting: none }
      }
      :next => {
        spec earlier = machine
        _event = machine.next()
        proof attempts_follow_event(log, earlier, machine, _event, observer, script)
        spec is_right = is_right and log.allows(_event, machine.is_crossing(), observer)
        spec log = log.after(_event, machine.is_crossing(), observer)
        spec observer = observer.after(_event)
      }
    }
  }

  proof_only(is_right)
}

// One of a run's own actions as it was sent, and the sum of the run's shifts since.
spec data Attempt {
  action: Action,
  scopes: List<ScopeId>,
  settings: Settings,
  shifts: Total = Total {},
}

// What a caller would write down about its runs' own actions.
spec data ActionLog {
  // The actions that have been sent and don't yet count as done.
  attempts: SpecMap<Run, Attempt> = SpecMap<Run, Attempt>(),
  // The run whose attempt is the latest event, and hasn't been reported. The others all have been.
  acting: Run? = none,
}

spec fn ActionLog.after_shift(self, run: Run, offset: Point) -> ActionLog {
  attempt = @attempts.get(run) else return self
  shifted = Attempt { ..attempt, shifts: attempt.shifts.plus(offset) }
  ActionLog { ..self, attempts: @attempts.with_entry(run, shifted) }
}

spec fn ActionLog.reported(self) -> SpecMap<Run, Attempt> {
  if @acting is some(run) { @attempts.without(run) } else { @attempts }
}

spec fn ActionLog.after(self, event: Event?, is_crossing: Bool, observer: Observer) -> ActionLog {
  match (event, observer.running) {
    (some(:canceled(run)), _) => ActionLog { attempts: @reported().without(run) }
    (some(:command(:act(action))), some(run)) if not is_crossing => {
      attempt = Attempt { action, scopes: observer.open, settings: observer.settings }
      ActionLog { attempts: @reported().with_entry(run, attempt), acting: run }
    }
    else => ActionLog { attempts: @reported() }
  }
}

spec fn ActionLog.allows(self, event: Event?, is_crossing: Bool, observer: Observer) -> Bool {
  if event is some(:finished(run)) { return not @reported().has(run) }
  if is_crossing { return true }
  some(:command(:act(action))) = event else return true
  run = observer.running else return false
  first = @reported().get(run) else return true
  action.is_moved_from(first.action, first.shifts)
    and observer.open == first.scopes
    and observer.settings == first.settings
}

// A machine may only panic in `next_id`, and that doesn't while there's a 32-bit id left.
pub fn every_id_can_be_used(count: u32) -> u32 {
  claim never panics
  claim result == count

  next_id(count)
}
