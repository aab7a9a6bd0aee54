// The terms in which a Machine's claims describe its state.

part of machine

spec fn Machine.can_run(self, job: Job) -> Bool {
  job.run.number < @requests
    and @starts.get(job.run.mission) is some(start)
    and @script.missions.get(Int(job.run.mission)) is some(mission)
    and mission.routine.reach + job.origin.extent() <= max_reach
    and job.stack.can_run(start, mission.routine.reach, @script, @tree)
}

// Where a job that isn't running will start or resume. It's kept apart from `Job.next_node`, which
// it checks.
spec fn Job.destination(self) -> NodeId {
  if @stage is :suspended(node) { node } else { @stack.top.node }
}

spec fn Machine.is_running(self) -> Bool { @current?.stage is some(:running | :just_acted) }

// The drone is in the mission's scopes, and perhaps in some more that the mission has just closed.
spec fn Machine.is_in_mission(self) -> Bool {
  @route.exits == 0
    and @route.entries.is_empty()
    and @current is some(job)
    and @tree.is_inside(@winder.target(@tree), job.stack.top.node)
}

// What's left of the switch is the shortest way to the current job, or else out of every scope.
spec fn Machine.is_in_switch(self) -> Bool {
  to = if @current is some(job) { job.destination() } else { root }
  @tree.is_route(@winder.target(@tree), @route.exits, @route.entries, to)
    and @winder.heads_for(to, @tree)
    and if @current is some(job) { @tree.is_inside(to, job.stack.top.node) }
}

internal spec fn Machine.flies(self, script: Script) -> Bool { identical(@script, script) }

// Whether the events so far could have left an observer like this.
internal spec fn Machine.agrees_with(self, observer: Observer) -> Bool {
  @has_told(observer)
    and if observer.places_at_first_command is none {
      not @winder.is_crossing()
    } else {
      @is_running() or @winder.is_crossing()
    }
}

// The part of that which also holds when an entry or exit has begun, and has sent nothing yet.
spec fn Machine.has_told(self, observer: Observer) -> Bool {
  @winder.has_told(observer, @script, @tree)
    and @has_jobs_for(observer.bookmarks)
    and @queue.agrees_with(observer.places)
    and observer.canceled == @canceled.items()
    and observer.requests == @requests
    and observer.turns == @queue.next_turn
    and if @is_running() {
      @current is some(job) and observer.running == job.run
    } else {
      observer.running is none
        and if @winder.is_crossing() { is_choice(@current?.run, observer.candidates()) }
    }
}

spec fn Machine.has_jobs_for(self, bookmarks: SpecMap<Run, Bookmark>) -> Bool {
  every run, job in @waiting { bookmarks.get(run) == @bookmark_of(job) }
    and if @current is some(job) { @is_running() or bookmarks.get(job.run) == @bookmark_of(job) }
}

spec fn Machine.has_job_for(self, run: Run) -> Bool { @current?.run == run or @waiting.has(run) }

spec fn Machine.bookmark_of(self, job: Job) -> Bookmark {
  bookmark = Bookmark { scopes: @tree.path(job.destination()) }
  if job.stage is not :suspended(_) { return bookmark }
  Bookmark { ..bookmark, suspended_with: @script.settings_in(bookmark.scopes) }
}

// Whether no entry, exit or news of a cancellation has to come first.
spec fn Machine.is_free_to_choose(self) -> Bool {
  not @winder.is_crossing() and @canceled.is_empty()
}

internal spec fn Machine.first_scopes(self, mission: MissionId) -> [ScopeId] {
  start = @starts.get(mission) else return []
  @tree.path(start.top.node)
}

// Whoever has followed the machine this far allows the event, and can go on following it.
spec fn Machine.keeps_the_rules(self, earlier: Machine, event: Event?) -> Bool {
  @flies(earlier.script) and every observer: Observer {
    if earlier.agrees_with(observer) {
      observer.allows(event, @script) and @agrees_with(observer.after(event))
    }
  }
}

// A control is accepted for just the runs that aren't over, and whoever has followed the machine
// this far can go on following it. One that's refused changes nothing.
internal spec fn Machine.obeys(
  self,
  earlier: Machine,
  control: Control,
  run: Run,
  is_accepted: Bool,
) -> Bool {
  @flies(earlier.script)
    and identical(self, Machine { ..earlier, queue: @queue, canceled: @canceled })
    and (is_accepted or identical(self, earlier))
    and every observer: Observer {
      if earlier.agrees_with(observer) {
        is_accepted == observer.places.has(run)
          and @agrees_with(observer.after_control(control, run))
      }
    }
}

spec fn Machine.job_of(self, run: Run) -> Job? {
  if @current?.run == run { @current } else { @waiting.get(run) }
}

internal spec fn Machine.origin_of(self, run: Run) -> Total? { (try @job_of(run)).origin.total() }

spec fn Machine.has_room_to_shift(self, run: Run, offset: Point) -> Bool {
  job = @job_of(run) else return false
  mission = @script.missions.get(Int(run.mission)) else return false
  room = max_reach - mission.routine.reach
  -room <= Int(job.origin.east) + offset.east <= room
    and -room <= Int(job.origin.north) + offset.north <= room
}

// Whether the run's origin has moved by `offset`, and nothing else has changed.
internal spec fn Machine.is_shift_of(self, earlier: Machine, run: Run, offset: Point) -> Bool {
  identical(self, Machine { ..earlier, current: @current, waiting: @waiting })
    and @current?.run == earlier.current?.run
    and every other: Run { other == run or @job_of(other) == earlier.job_of(other) }
    and earlier.job_of(run) is some(was)
    and @job_of(run) is some(job)
    and job == Job { ..was, origin: job.origin }
    and job.origin.total() == was.origin.total().plus(offset)
}

// The running job is just past an action, and the drone is still in the scopes that it was sent in.
spec fn Machine.can_take_back_action(self) -> Bool {
  not @winder.is_crossing()
    and @current is some(job)
    and job.stack.last_step(@script, @tree) is not none
    and job.stack.top.node == @winder.node
}

// Whether the running job has gone back one instruction, and nothing else has changed.
spec fn Machine.is_report_of(self, earlier: Machine) -> Bool {
  identical(self, Machine { ..earlier, current: @current })
    and earlier.current is some(was)
    and @current is some(job)
    and job == Job { ..was, stack: job.stack, stage: :running }
    and job.stack.is_one_before(was.stack)
}

// The run whose action is the latest event, unless that has been reported as not done.
internal spec fn Machine.acting_run(self) -> Run? {
  if @current?.stage is some(:just_acted) { @current?.run } else { none }
}

// The action that the run has just sent and that can still be reported, or else its next
// instruction if that's an action.
internal spec fn Machine.pending_step(self, run: Run) -> ActionStep? {
  job = try @job_of(run)
  if job.stage is :just_acted {
    job.stack.last_step(@script, @tree)
  } else {
    job.stack.next_step(@script, @tree)
  }
}

// An action that has just been sent is part of an entry or exit if one is under way.
internal spec fn Machine.is_crossing(self) -> Bool { @winder.is_crossing() }

// Whether a run is acting just when the event is its own action, and that action is its pending
// step, measured from its origin.
internal spec fn Machine.sends_pending_step(self, event: Event?) -> Bool {
  if @is_crossing() { return @acting_run() is none }
  some(:command(:act(action))) = event else return @acting_run() is none
  @acting_run() is some(run)
    and @pending_step(run) is some(step)
    and @origin_of(run) is some(origin)
    and step.is_sent_as(action, origin)
}

// Whether an event has moved no run's origin, and each run whose next instruction was an action has
// it pending still, unless the event is that it's canceled.
internal spec fn Machine.keeps_runs_in_place(self, earlier: Machine, event: Event?) -> Bool {
  every run: Run {
    (@origin_of(run) is none or @origin_of(run) == earlier.origin_of(run))
      and if earlier.acting_run() != run and earlier.pending_step(run) is some(step) {
        event == :canceled(run) or (@pending_step(run) == step and event != :finished(run))
      }
  }
}

proof fn own_action_keeps_the_rules(earlier: Machine, now: Machine, action: Action) {
  require now.is_running(), now.is_free_to_choose(), now.flies(earlier.script)
  require action.is_neutral()
  require every observer: Observer {
    if earlier.agrees_with(observer) { now.agrees_with(observer) and observer.can_run_act() }
  }

  claim now.keeps_the_rules(earlier, :command(:act(action)))
}
