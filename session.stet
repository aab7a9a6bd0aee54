// How each thing that a caller can do moves a machine and its observer. Nothing runs this: the
// claims in proved.stet go through it, so a new operation is added here for all of them.

import ./commands { Point }
import ./events { Event, Run }
import ./machine { Machine }
import ./observer { Control, Observer }
import ./script { MissionId, Refusal, Script }

pub type Operation =
  | request(MissionId, Int, Point)
  | control(Control, Run)
  | shift(Run, Point)
  | report
  | next

// What the caller sees of an operation.
internal type Outcome =
  | requested(Run, Int, Point)
  | controlled(Control, Run)
  | shifted(Run, Point)
  | reported
  | emitted(Event?)
  | refused(Operation)

// A machine, and an observer who has followed it from the start.
internal type Session {
  internal readonly machine: Machine,
  internal readonly observer: ProofOnly<Observer>,
}
  claim @machine.agrees_with(@observer)

internal fn Session.new(script: Script) -> Session {
  Session {
    machine: Machine.new(script),
    observer: proof_only(Observer { settings: script.defaults }),
  }
}

internal fn Session.perform(edit self, operation: Operation) -> Outcome {
  outcome = operation.try_on(edit @machine) catch _ { Outcome.refused(operation) }
  @observer = proof_only(outcome.seen_by(@observer, @machine))
  outcome
}

fn Operation.try_on(self, edit machine: Machine) -> Outcome fails Refusal {
  match self {
    :request(mission, urgency, origin) =>
      :requested(machine.request(mission, urgency, origin), urgency, origin)
    :control(control, run) => {
      use_control(edit machine, control, run)
      :controlled(control, run)
    }
    :shift(run, offset) => {
      machine.shift(run, offset)
      :shifted(run, offset)
    }
    :report => {
      machine.report_not_done()
      :reported
    }
    :next => :emitted(machine.next())
  }
}

fn use_control(edit machine: Machine, control: Control, run: Run) fails Refusal {
  claim machine.obeys(old machine, control, run, succeeds)

  match control {
    :cancel => machine.cancel(run)
    :hold => machine.hold(run)
    :release => machine.release(run)
    :set_urgency(urgency) => machine.set_urgency(run, urgency)
  }
}

// The observer once it has seen the outcome. The machine only tells it a mission's first scopes.
spec fn Outcome.seen_by(self, observer: Observer, machine: Machine) -> Observer {
  match self {
    :requested(run, urgency, _) =>
      observer.after_request(run, urgency, machine.first_scopes(run.mission))
    :controlled(control, run) => observer.after_control(control, run)
    :emitted(event) => observer.after(event)
    :shifted(_, _) | :reported | :refused(_) => observer
  }
}

// Runs are numbered in order, a control is accepted for just the runs that aren't over, and each
// event keeps the rules in observer.stet.
internal spec fn Outcome.is_allowed_by(self, observer: Observer, script: Script) -> Bool {
  match self {
    :requested(run, _, _) => run.number == observer.requests
    :controlled(_, run) => observer.places.has(run)
    :refused(:control(_, run)) => not observer.places.has(run)
    :emitted(event) => observer.allows(event, script)
    :shifted(_, _) | :reported | :refused(_) => true
  }
}

// Whether the outcome was allowed, and is all that the observer has seen since `earlier`.
internal spec fn Session.follows(self, earlier: Session, outcome: Outcome, script: Script) -> Bool {
  outcome.is_allowed_by(earlier.observer, script)
    and @observer == outcome.seen_by(earlier.observer, @machine)
}
