// The rules that a machine keeps, as they look to someone who sees only its script, the requests,
// the controls and its events. Nothing here is ever run. proved.stet claims that an Observer allows
// every event.

import ./commands { Action, Settings }
import ./events { Event, Run }
import ./script { ScopeId, Script }

pub type Control = cancel | hold | release | set_urgency(Int)

// An action, the settings that the drone had when it was sent, and whether a run was running then
// that was neither held nor canceled.
internal spec data Sent { action: Action, settings: Settings, could_run_act: Bool }

// Where a run will go on from: the scopes that it starts in, or those it was last suspended in.
internal spec data Bookmark { scopes: List<ScopeId>, suspended_with: Settings? = none }

// A run gets the next turn when it's requested, and whenever a control changes its place.
internal spec data Place { urgency: Int, is_held: Bool = false, turn: Int = 0 }

internal spec data Observer {
  // Those of a drone that has obeyed every command.
  settings: Settings,
  // Outermost first.
  open: List<ScopeId> = [],
  // The actions since the last news of a scope or a mission.
  sent: List<Sent> = [],
  running: Run? = none,
  requests: Int = 0,
  turns: Int = 0,
  // For each run that hasn't been announced as over.
  bookmarks: SpecMap<Run, Bookmark> = SpecMap<Run, Bookmark>(),
  // For each of those that hasn't been canceled.
  places: SpecMap<Run, Place> = SpecMap<Run, Place>(),
  // The others, in the order that they were canceled.
  canceled: List<Run> = [],
  // What `places` was at the first command since the last news. A request or a control that comes
  // after that has to wait for the entry or exit that the command began.
  places_at_first_command: SpecMap<Run, Place>? = none,
}

internal spec fn Observer.after_request(
  self,
  run: Run,
  urgency: Int,
  scopes: [ScopeId],
) -> Observer {
  Observer {
    ..@after_move(run, Place { urgency }),
    requests: @requests + 1,
    bookmarks: @bookmarks.with_entry(run, Bookmark { scopes }),
  }
}

internal spec fn Observer.after_control(self, control: Control, run: Run) -> Observer {
  place = @places.get(run) else return self
  wanted = match control {
    :cancel => return Observer { ..self, places: @places.without(run), canceled: @canceled + [run] }
    :hold => Place { ..place, is_held: true }
    :release => Place { ..place, is_held: false }
    :set_urgency(urgency) => Place { ..place, urgency }
  }

  if wanted == place { self } else { @after_move(run, wanted) }
}

spec fn Observer.after_move(self, run: Run, place: Place) -> Observer {
  places = @places.with_entry(run, Place { ..place, turn: @turns })
  Observer { ..self, places, turns: @turns + 1 }
}

internal spec fn Observer.after(self, next: Event?) -> Observer {
  event = next else return self
  busy = Observer { ..self, places_at_first_command: @candidates() }
  told = Observer { ..self, sent: [], places_at_first_command: none }
  match event {
    :command(:set(setting)) => Observer { ..busy, settings: @settings.changed_by(setting) }
    :command(:act(action)) => Observer {
      ..busy,
      sent: @sent + [Sent { action, settings: @settings, could_run_act: @can_run_act() }],
    }
    :entered(scope) | :nested(scope) => Observer { ..told, open: @open + [scope] }
    :exited(_) | :unnested(_) => Observer { ..told, open: @outer() }
    :started(run) | :resumed(run) => Observer { ..told, running: run }
    :finished(run) => Observer {
      ..told,
      running: none,
      bookmarks: @bookmarks.without(run),
      places: @places.without(run),
    }
    :canceled(run) => Observer {
      ..told,
      running: if @running == run { none } else { @running },
      bookmarks: @bookmarks.without(run),
      canceled: @canceled[min(1, @canceled.size)..],
    }
    :suspended(run) => {
      saved = Bookmark { scopes: @open, suspended_with: @settings }
      Observer { ..told, running: none, bookmarks: @bookmarks.with_entry(run, saved) }
    }
  }
}

// Whether `next` may come next. It's none if the machine says that all is done.
internal spec fn Observer.allows(self, next: Event?, script: Script) -> Bool {
  @allows_of_scopes(next, script) and @allows_of_runs(next)
}

internal spec fn Observer.allows_of_scopes(self, next: Event?, script: Script) -> Bool {
  @alternates(next) and @has_right_settings(next, script) and @has_whole_routine(next, script)
}

internal spec fn Observer.allows_of_runs(self, next: Event?) -> Bool {
  @leaves_shared_scopes_alone(next)
    and @resumes_as_it_was(next)
    and @goes_by_urgency(next)
    and @announces_cancellations(next)
}

// A scope is only entered while it's closed, and only exited by closing its last use. The innermost
// scope is closed first, and none is open at the end.
spec fn Observer.alternates(self, next: Event?) -> Bool {
  event = next else return @open.is_empty()
  match event {
    :entered(scope) => not @open.has(scope)
    :nested(scope) => @open.has(scope)
    :exited(scope) => @open.last() == scope and not @outer().has(scope)
    :unnested(scope) => @open.last() == scope and @outer().has(scope)
    else => true
  }
}

// At each piece of news, and at the end, the drone has the settings of the scopes that are open.
spec fn Observer.has_right_settings(self, next: Event?, script: Script) -> Bool {
  next is some(:command(_)) or @settings == script.settings_in(@after(next).open)
}

// News of an entry or exit follows its whole routine, which is sent with the scope's settings.
spec fn Observer.has_whole_routine(self, next: Event?, script: Script) -> Bool {
  match next {
    some(:command(_)) => true
    some(:entered(id)) =>
      script.scopes.get(Int(id)) is some(scope) and @has_sent(scope.entry, @open + [id], script)
    some(:exited(id)) =>
      script.scopes.get(Int(id)) is some(scope) and @has_sent(scope.exit, @open, script)
    else => @has_sent([], @open, script)
  }
}

// A switch exits a scope only if the most urgent run doesn't share it, and enters one only on the
// way down to that run's scopes.
spec fn Observer.leaves_shared_scopes_alone(self, next: Event?) -> Bool {
  if @running is not none { return true }
  places = @candidates()
  match next {
    some(:exited(_) | :unnested(_)) => every run, bookmark in @bookmarks {
      if is_first(run, places) { not @open.is_prefix_of(bookmark.scopes) }
    }
    some(:entered(scope) | :nested(scope)) => any run, bookmark in @bookmarks {
      is_first(run, places) and (@open + [scope]).is_prefix_of(bookmark.scopes)
    }
    else => true
  }
}

// A run starts in its scopes, and resumes with the scopes and settings that it was suspended with.
spec fn Observer.resumes_as_it_was(self, next: Event?) -> Bool {
  some(:started(run) | :resumed(run)) = next else return true
  bookmark = @bookmarks.get(run) else return false
  @open == bookmark.scopes
    and if next is some(:resumed(_)) {
      bookmark.suspended_with == @settings
    } else {
      bookmark.suspended_with is none
    }
}

// One run flies at a time. Only the first starts or resumes, it's only suspended once it's no
// longer the first, and the machine isn't done until every run is over or held.
spec fn Observer.goes_by_urgency(self, next: Event?) -> Bool {
  event = next else return is_choice(none, @places)
  match event {
    :started(run) | :resumed(run) => @running is none and is_first(run, @places)
    :suspended(run) => @running == run and not is_first(run, @places)
    :finished(run) => @running == run and @places.has(run)
    else => true
  }
}

// Cancellations are announced in order. Only an entry or exit that has sent a command can delay
// one.
spec fn Observer.announces_cancellations(self, next: Event?) -> Bool {
  match next {
    some(:canceled(run)) => @canceled.first() == run
    some(:command(_) | :entered(_) | :exited(_) | :nested(_) | :unnested(_)) =>
      @canceled.is_empty() or @places_at_first_command is not none
    else => @canceled.is_empty()
  }
}

// Whether `run` is the most urgent of those that aren't held, and has the earliest turn of any that
// tie.
internal spec fn is_first(run: Run, places: SpecMap<Run, Place>) -> Bool {
  places.get(run) is some(own) and not own.is_held and every other, place in places {
    other == run
      or place.is_held
      or place.urgency < own.urgency
      or (place.urgency == own.urgency and own.turn < place.turn)
  }
}

// Whether `choice` is the first run, or is none and they're all held.
internal spec fn is_choice(choice: Run?, places: SpecMap<Run, Place>) -> Bool {
  run = choice else return every _, place in places { place.is_held }
  is_first(run, places)
}

// The runs' places when the latest entry or exit began.
internal spec fn Observer.candidates(self) -> SpecMap<Run, Place> {
  @places_at_first_command else @places
}

// Whether the latest actions are `routine`, sent with the settings of `scopes`. Any others since
// the last news have to be a running mission's own, sent with the settings of the open scopes while
// it was neither held nor canceled, and have to leave flight and the camera alone.
internal spec fn Observer.has_sent(
  self,
  routine: [Action],
  scopes: [ScopeId],
  script: Script,
) -> Bool {
  own = @sent.size - routine.size
  (own == 0 or (own > 0 and @running is not none)) and every i, sent in @sent {
    if i < own {
      sent.could_run_act and sent.action.is_neutral() and sent.settings == script.settings_in(@open)
    } else {
      sent.action == routine[i - own] and sent.settings == script.settings_in(scopes)
    }
  }
}

internal spec fn Observer.can_run_act(self) -> Bool {
  @running is some(run) and @places.get(run) is some(place) and not place.is_held
}

// The open scopes, without the innermost.
spec fn Observer.outer(self) -> [ScopeId] { @open[..max(@open.size - 1, 0)] }
