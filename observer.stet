// The rules that a machine keeps, as they look to someone who sees only its script, the requests
// and its events. Nothing here is ever run. proved.stet claims that an Observer allows every event.

import ./commands { Action, Settings }
import ./events { Event, Run }
import ./script { ScopeId, Script }

// An action, and the settings that the drone had when it was sent.
internal spec data Sent { action: Action, settings: Settings }

// `scopes` are those that a run starts in, or else those that it was last suspended in.
internal spec data Plan { urgency: Int, scopes: List<ScopeId>, suspended_with: Settings? = none }

internal spec data Observer {
  // Those of a drone that has obeyed every command.
  settings: Settings,
  // Outermost first.
  open: List<ScopeId> = [],
  // The actions since the last news of a scope or a mission.
  sent: List<Sent> = [],
  running: Run? = none,
  unfinished: SpecMap<Run, Plan> = SpecMap<Run, Plan>(),
  // What `unfinished` was at the first command since the last news. A request that comes after that
  // has to wait for the entry or exit that the command began.
  unfinished_at_first_command: SpecMap<Run, Plan>? = none,
}

internal spec fn Observer.after_request(
  self,
  run: Run,
  urgency: Int,
  scopes: [ScopeId],
) -> Observer {
  Observer { ..self, unfinished: @unfinished.with_entry(run, Plan { urgency, scopes }) }
}

internal spec fn Observer.after(self, next: Event?) -> Observer {
  event = next else return self
  busy = Observer { ..self, unfinished_at_first_command: @candidates() }
  told = Observer { ..self, sent: [], unfinished_at_first_command: none }
  match event {
    :command(:set(setting)) => Observer { ..busy, settings: @settings.changed_by(setting) }
    :command(:act(action)) => Observer {
      ..busy,
      sent: @sent + [Sent { action, settings: @settings }],
    }
    :entered(scope) | :nested(scope) => Observer { ..told, open: @open + [scope] }
    :exited(_) | :unnested(_) => Observer { ..told, open: @outer() }
    :started(run) | :resumed(run) => Observer { ..told, running: run }
    :finished(run) => Observer { ..told, running: none, unfinished: @unfinished.without(run) }
    :canceled(run) => if @running == run { Observer { ..told, running: none } } else { told }
    :suspended(run) => {
      plan = @unfinished.get(run) else return told
      saved = Plan { ..plan, scopes: @open, suspended_with: @settings }
      Observer { ..told, running: none, unfinished: @unfinished.with_entry(run, saved) }
    }
  }
}

// Whether `next` may come next. It's none if the machine says that all is done.
internal spec fn Observer.allows(self, next: Event?, script: Script) -> Bool {
  @allows_of_scopes(next, script) and @allows_of_runs(next)
}

internal spec fn Observer.allows_of_scopes(self, next: Event?, script: Script) -> Bool {
  @alternates(next) and @has_right_settings(next, script) and @has_whole_routine(next, script)
}

internal spec fn Observer.allows_of_runs(self, next: Event?) -> Bool {
  @leaves_shared_scopes_alone(next) and @resumes_as_it_was(next) and @goes_by_urgency(next)
}

// A scope is only entered while it's closed, and only exited by closing its last use. The innermost
// scope is closed first, and none is open at the end.
spec fn Observer.alternates(self, next: Event?) -> Bool {
  event = next else return @open.is_empty()
  match event {
    :entered(scope) => not @open.has(scope)
    :nested(scope) => @open.has(scope)
    :exited(scope) => @open.last() == scope and not @outer().has(scope)
    :unnested(scope) => @open.last() == scope and @outer().has(scope)
    else => true
  }
}

// At each piece of news, and at the end, the drone has the settings of the scopes that are open.
spec fn Observer.has_right_settings(self, next: Event?, script: Script) -> Bool {
  next is some(:command(_)) or @settings == script.settings_in(@after(next).open)
}

// News of an entry or exit follows its whole routine, which is sent with the scope's settings.
spec fn Observer.has_whole_routine(self, next: Event?, script: Script) -> Bool {
  match next {
    some(:command(_)) => true
    some(:entered(id)) =>
      script.scopes.get(Int(id)) is some(scope) and @has_sent(scope.entry, @open + [id], script)
    some(:exited(id)) =>
      script.scopes.get(Int(id)) is some(scope) and @has_sent(scope.exit, @open, script)
    else => @has_sent([], @open, script)
  }
}

// A switch exits a scope only if the most urgent run doesn't share it, and enters one only on the
// way down to that run's scopes.
spec fn Observer.leaves_shared_scopes_alone(self, next: Event?) -> Bool {
  if @running is not none { return true }
  runs = @candidates()
  match next {
    some(:exited(_) | :unnested(_)) => every run, plan in runs {
      if is_first(run, runs) { not @open.is_prefix_of(plan.scopes) }
    }
    some(:entered(scope) | :nested(scope)) => any run, plan in runs {
      is_first(run, runs) and (@open + [scope]).is_prefix_of(plan.scopes)
    }
    else => true
  }
}

// A run starts in its scopes, and resumes with the scopes and settings that it was suspended with.
spec fn Observer.resumes_as_it_was(self, next: Event?) -> Bool {
  some(:started(run) | :resumed(run)) = next else return true
  plan = @unfinished.get(run) else return false
  @open == plan.scopes
    and if next is some(:resumed(_)) {
      plan.suspended_with == @settings
    } else {
      plan.suspended_with is none
    }
}

// One run flies at a time. Only the most urgent starts or resumes, it's only suspended for a more
// urgent one, and the machine isn't done until all have finished.
spec fn Observer.goes_by_urgency(self, next: Event?) -> Bool {
  event = next else return every run: Run { not @unfinished.has(run) }
  match event {
    :started(run) | :resumed(run) => @running is none and is_first(run, @unfinished)
    :suspended(run) => @running == run and not is_first(run, @unfinished)
    :finished(run) => @running == run
    else => true
  }
}

// Whether `run` is the most urgent of `runs`, and the earliest of any that tie.
internal spec fn is_first(run: Run, runs: SpecMap<Run, Plan>) -> Bool {
  runs.get(run) is some(own) and every other, plan in runs {
    other == run
      or plan.urgency < own.urgency
      or (plan.urgency == own.urgency and run.number < other.number)
  }
}

// The runs that had been requested, and hadn't finished, when the latest entry or exit began.
internal spec fn Observer.candidates(self) -> SpecMap<Run, Plan> {
  @unfinished_at_first_command else @unfinished
}

// Whether the latest actions are `routine`, sent with the settings of `scopes`. Any others since
// the last news have to be a running mission's own, sent with the settings of the open scopes,
// and have to leave flight and the camera alone.
internal spec fn Observer.has_sent(
  self,
  routine: [Action],
  scopes: [ScopeId],
  script: Script,
) -> Bool {
  own = @sent.size - routine.size
  (own == 0 or (own > 0 and @running is not none)) and every i, sent in @sent {
    if i < own {
      sent.action.is_neutral() and sent.settings == script.settings_in(@open)
    } else {
      sent.action == routine[i - own] and sent.settings == script.settings_in(scopes)
    }
  }
}

// The open scopes, without the innermost.
spec fn Observer.outer(self) -> [ScopeId] { @open[..max(@open.size - 1, 0)] }
