// The claims about a machine's whole life. Nothing calls this: it's here to be proved.
//
// Each is about any script and any list of operations. It performs them one at a time, and claims
// that its rule `holds` of every outcome. Its invariants and `proof` lines only guide the prover.

part logs, proofs/resuming, proofs/ending, proofs/shifting, proofs/reporting

import ./call_stack { ActionStep }
import ./commands { Action, Point, Settings, Total }
import ./drone { Drone }
import ./events { Event, Run }
import ./machine { Machine }
import ./observer { Observer }
import ./scope_tree { next_id }
import ./script { ScopeId, Script }
import ./session { Operation, Outcome, Session }

// Every event keeps the rules in observer.stet.
pub fn every_flight_keeps_the_rules(script: Script, operations: [Operation]) -> ProofOnly<Bool> {
  claim result

  var session = Session.new(script)
  spec var holds = true
  for operation in operations {
    invariant holds and session.machine.flies(script)

    spec earlier = session
    _outcome = session.perform(operation)
    spec holds = holds and _outcome.is_allowed_by(earlier.observer, script)
  }

  proof_only(holds)
}

// Until the drone refuses a command for anything but its charge, every mission resumes with the
// drone in the air or on the ground, and its camera on or off, just as when it was last suspended.
pub fn every_mission_resumes_as_it_was(
  script: Script,
  operations: [Operation],
  take drone: Drone,
) -> ProofOnly<Bool> {
  claim result

  var session = Session.new(script)
  spec var holds = true
  spec var log = DroneLog {}
  spec start = state_of(drone)
  for operation in operations {
    invariant holds and session.machine.flies(script)

    // The drone's state depends only on the open scopes, both now and at each suspension.
    invariant events_lead_to(session.observer, script, start, state_of(drone))
      and log.remembers(session.observer, script, start)

    spec earlier = session
    spec was = state_of(drone)
    outcome = session.perform(operation)
    if outcome is :emitted(some(:command(command))) {
      drone.obey(command) catch fault {
        if fault is not :battery_too_low { break }
      }
    }

    spec holds = holds
      and if outcome is :emitted(some(:resumed(run))) {
        log.suspended_with.get(run) == state_of(drone)
      }

    proof drone_log_follows(log, earlier, session, outcome, script, start, was, state_of(drone))
    spec log = log.after(outcome, was)
  }

  proof_only(holds)
}

// Whenever there's no next event, each accepted run is still held, or has been announced as over
// exactly once. No other run ever is.
pub fn every_run_ends_once(script: Script, operations: [Operation]) -> ProofOnly<Bool> {
  claim result

  var session = Session.new(script)
  spec var holds = true
  spec var log = RunLog {}
  for operation in operations {
    invariant holds and session.machine.flies(script) and log.agrees_with(session.observer)

    spec earlier = session
    _outcome = session.perform(operation)
    spec holds = holds and if _outcome is :emitted(none) { log.is_settled() }

    proof run_log_follows(log, earlier, session, _outcome, script)
    spec log = log.after(_outcome)
  }

  proof_only(holds)
}

// Each action of a run's own steps is measured from the origin of its request, plus the sum of the
// shifts accepted for it so far.
pub fn every_point_moves_by_its_shifts(script: Script, operations: [Operation]) -> ProofOnly<Bool> {
  claim result

  var session = Session.new(script)
  spec var holds = true
  spec var log = OriginLog {}
  for operation in operations {
    invariant holds and log.describes(session.machine)

    _outcome = session.perform(operation)
    spec holds = holds
      and if own_action(_outcome, session) is some(action) {
        session.observer.running is some(run)
          and session.machine.acting_run() == run
          and session.machine.pending_step(run) is some(step)
          and log.origins.get(run) is some(origin)
          and step.is_sent_as(action, origin)
      }

    spec log = log.after(_outcome)
  }

  proof_only(holds)
}

// A report is accepted just when the latest event is an unreported action of a run's own steps, and
// that run hasn't been canceled. The run then doesn't finish before its next action, which is the
// same one, moved by the shifts since, and in the same scopes and settings.
pub fn every_reported_action_comes_back(
  script: Script,
  operations: [Operation],
) -> ProofOnly<Bool> {
  claim result

  var session = Session.new(script)
  spec var holds = true
  spec var log = ActionLog {}
  for operation in operations {
    invariant holds and session.machine.flies(script) and log.describes(session.machine, script)

    spec earlier = session
    _outcome = session.perform(operation)
    spec can_report = log.acting is some(run) and earlier.observer.places.has(run)
    spec holds = holds and match _outcome {
      :reported => can_report
      :refused(:report) => not can_report
      :emitted(some(:finished(run))) => not log.reported().has(run)
      else => if own_action(_outcome, session) is some(action) {
        log.allows(action, session.observer)
      }
    }

    proof action_log_follows(log, earlier.machine, session, _outcome, script)
    spec log = log.after(_outcome, session)
  }

  proof_only(holds)
}

// A machine may only panic in `next_id`, and that doesn't while there's a 32-bit id left.
pub fn every_id_can_be_used(count: u32) -> u32 {
  claim never panics
  claim result == count

  next_id(count)
}
