// Chooses the mission to fly, and switches the drone from one mission's scopes to another's.

part proofs/machine

import ./call_stack { ActionStep, CallStack, can_start_all, starts_of }
import ./commands { Action, Command, Point, Settings, Total }
import ./events { Event, Progress, Run, RunStatus }
import ./observer { Bookmark, Control, Observer, is_choice, is_first }
import ./run_queue { RunQueue, Standing }
import ./scope_tree { NodeId, ScopeTree, next_id, one_deeper_is_child, root }
import ./script { MissionId, Refusal, Routine, ScopeId, Script, max_reach }
import ./winder { Winder }

// Only the machine's current job can be at the first two stages.
type Stage =
  | running
  // It's running, and the latest event is an action of its own steps that can still be reported.
  | just_acted
  | unstarted
  // The node is deeper than the job's stack if it was partway through closing several scopes.
  | suspended(NodeId)

// A run that hasn't been announced as over.
type Job {
  run: Run,
  // That of the request, plus every shift since.
  origin: Point,
  stack: CallStack,
  stage: Stage = :unstarted,
}

fn Job.is_running(self) -> Bool { @stage is :running | :just_acted }

// Where a job that isn't running will start or resume.
fn Job.next_node(self) -> NodeId {
  if @stage is :suspended(node) { node } else { @stack.top.node }
}

fn Job.suspend(edit self, here: NodeId) -> Event {
  @stage = :suspended(here)
  :suspended(@run)
}

// `routine` is that of the job's mission.
fn Job.shift(edit self, offset: Point, routine: Routine) fails Refusal {
  origin = @origin.checked_plus(offset) else fail :too_far
  if not routine.fits_at(origin) { fail :too_far }
  @origin = origin
}

table progress_at(stage: Stage) -> Progress {
  :unstarted              => :unstarted
  :suspended(_)           => :suspended
  :running or :just_acted => :running
}

// What's left of a switch: exit this many scopes, and then enter these, from the last.
type Route { exits: u32 = 0, entries: List<NodeId> = [] }

fn Route.plan(edit self, from: NodeId, to: NodeId, tree: ScopeTree) {
  ancestor = tree.shared_ancestor(from, to, edit @entries)
  @exits = tree.node(from).depth - tree.node(ancestor).depth
}

// This needs no search, since a switch to another job usually replaces it at once.
fn Route.plan_to_exit_all(edit self, from: NodeId, tree: ScopeTree) {
  @exits = tree.node(from).depth
  @entries.clear()
}

// `current` says what the machine is doing:
// - If that job is running, the machine is taking its steps, and `route` is empty.
// - If it isn't, the machine is following `route` to the scopes that it starts or resumes in.
// - If there's none, the machine is following `route` out of every scope, and is then idle.
// In each case, `winder` may be partway through an entry or exit, which is always finished first.
pub type Machine {
  script: Script,
  tree: ScopeTree,
  starts: SideTable<MissionId, CallStack>,
  winder: Winder,
  requests: Int = 0,
  queue: RunQueue = RunQueue.new(),
  // These have left the queue, and keep their jobs until they're announced.
  canceled: Deque<Run> = Deque(),
  current: Job? = none,
  route: Route = Route {},
  // All the other jobs.
  waiting: Map<Run, Job> = Map(),
}
  claim @tree.agrees_with(@script) and @winder.agrees_with(@script, @tree)
  claim @starts.items.size == @script.missions.size and can_start_all(@starts.items, @script, @tree)
  claim if @is_running() { @is_in_mission() } else { @is_in_switch() }
  claim if @acting_run() is not none { @can_take_back_action() }
  claim every run, job in @waiting {
    job.run == run
      and not job.is_running()
      and @can_run(job)
      and @tree.is_inside(job.destination(), job.stack.top.node)
  }
  claim if @current is some(job) { @can_run(job) and not @waiting.has(job.run) }
  claim every run, _ in @queue.standings { @has_job_for(run) }
  claim every run in @canceled.items() { run.number < @requests and not @queue.standings.has(run) }
  // No job is kept for a run that has been announced as over.
  claim every run: Run {
    if @has_job_for(run) { @queue.standings.has(run) or @canceled.items().has(run) }
  }

pub fn Machine.new(take script: Script) -> Machine {
  claim never panics except [next_id]
  claim result.flies(script) and result.agrees_with(Observer { settings: script.defaults })
  claim every run: Run { result.origin_of(run) is none } and result.acting_run() is none

  var tree = ScopeTree.new(script.defaults)
  starts = starts_of(script, edit tree)
  Machine { winder: Winder.new(script), script, tree, starts }
}

// Asks for a mission to be flown, with its points measured from `origin`. It interrupts a mission
// of lower urgency, and waits for the others. Call it between any two calls of `next`.
pub fn Machine.request(
  edit self,
  mission: MissionId,
  urgency: Int = 0,
  origin: Point = Point {},
) -> ignorable Run fails Refusal {
  claim identical(self, Machine {
    ..old self,
    requests: @requests,
    queue: @queue,
    waiting: @waiting,
  })

  claim if fails { identical(self, old self) }
  claim succeeds
    == (@script.missions.get(Int(mission)) is some(known)
      and known.routine.reach + origin.extent() <= max_reach)

  claim if succeeds { result.mission == mission }
  claim if succeeds {
    @origin_of(result) == origin.total()
      and (old self).job_of(result) is none
      and every other: Run {
        other == result or @job_of(other) == (old self).job_of(other)
      }
  }

  claim every observer: Observer {
    if succeeds and (old self).agrees_with(observer) {
      @agrees_with(observer.after_request(result, urgency, @first_scopes(mission)))
        and result.number == observer.requests
    }
  }

  definition = @script.missions.get(Int(mission)) else fail :unknown_id
  if not definition.routine.fits_at(origin) { fail :too_far }

  run = Run { mission, number: @requests }
  @requests += 1
  @queue.put(run, urgency)
  @waiting[run] = Job { run, origin, stack: @starts[mission].new_run() }
  run
}

// Ends a run. The news of it is the next event, or else follows the entry or exit that's under way.
pub fn Machine.cancel(edit self, run: Run) fails Refusal {
  claim @obeys(old self, :cancel, run, succeeds)

  if not @queue.standings.has(run) { fail :unknown_run }
  @queue.remove(run)
  @canceled.push_back(run)
}

// Keeps a run from starting or resuming. If it's running and has more to do, it's suspended.
pub fn Machine.hold(edit self, run: Run) fails Refusal {
  claim @obeys(old self, :hold, run, succeeds)

  standing = @standing_of(run)
  if not standing.is_held { @queue.put(run, standing.urgency, is_held: true) }
}

// Lets a held run go on where it stopped, behind the others of its urgency.
pub fn Machine.release(edit self, run: Run) fails Refusal {
  claim @obeys(old self, :release, run, succeeds)

  standing = @standing_of(run)
  if standing.is_held { @queue.put(run, standing.urgency) }
}

// Puts a run behind the others of `urgency`, unless it has that already. A held run stays held.
pub fn Machine.set_urgency(edit self, run: Run, urgency: Int) fails Refusal {
  claim @obeys(old self, :set_urgency(urgency), run, succeeds)

  standing = @standing_of(run)
  if standing.urgency != urgency { @queue.put(run, urgency, standing.is_held) }
}

// Adds `offset` to every point that the run's own steps send from now on. It's too far if a request
// at the shifted origin would be.
pub fn Machine.shift(edit self, run: Run, offset: Point) fails Refusal {
  claim never panics
  claim if succeeds { @is_shift_of(old self, run, offset) } else { identical(self, old self) }
  claim every observer: Observer {
    if (old self).agrees_with(observer) {
      @agrees_with(observer)
        and if not observer.places.has(run) {
          fails :unknown_run
        } else if (old self).has_room_to_shift(run, offset) {
          succeeds
        } else {
          fails :too_far
        }
    }
  }

  if not @queue.standings.has(run) { fail :unknown_run }
  routine = @script.missions[run.mission].routine
  @job(run).shift(offset, routine)
}

// Says that the latest event, an action of a run's own steps, wasn't done. The run goes on as if it
// had never been sent, so it's the run's next action. Call it before the next call of `next`.
pub fn Machine.report_not_done(edit self) fails Refusal {
  claim never panics
  claim if succeeds { @is_report_of(old self) } else { identical(self, old self) }
  claim every observer: Observer {
    if (old self).agrees_with(observer) {
      @agrees_with(observer)
        and if (old self).acting_run() is some(run) and observer.places.has(run) {
          succeeds
        } else {
          fails :no_action
        }
    }
  }

  edit job = @current else fail :no_action
  if job.stage is not :just_acted { fail :no_action }
  is_canceled = not @queue.standings.has(job.run)
  if is_canceled { fail :no_action }

  job.stack.take_back_action()
  job.stage = :running
}

// Lists the runs that the controls would accept. Those that aren't held come first, in the order
// that they'd be chosen, and the held ones follow by number.
pub fn Machine.runs(self) -> List<RunStatus> {
  @queue.in_order().map(run => {
    Standing { urgency, is_held, .. } = @queue.standings[run]
    RunStatus { run, urgency, is_held, progress: progress_at(@job(run).stage) }
  })
}

// The job of a run that hasn't been announced as over.
fn Machine.job(self, run: Run) -> edit Job {
  if edit @current is some(job) and job.run == run { job } else { @waiting[run] }
}

fn Machine.standing_of(self, run: Run) -> Standing fails Refusal {
  @queue.standings.get(run) else fail :unknown_run
}

// Returns the next event, or none once every run is over or held, and every scope has been exited.
pub fn Machine.next(edit self) -> Event? {
  claim never panics except [next_id]
  claim @keeps_the_rules(old self, result)
  claim @sends_pending_step(result) and @keeps_runs_in_place(old self, result)

  // However urgent a waiting job is, no mission moves while an entry or exit is under way.
  claim if (old @winder).is_crossing() {
    result is some(:command(_) | :entered(_) | :exited(_) | :nested(_) | :unnested(_))
      and identical(self, Machine { ..old self, winder: @winder })
  }

  // At any other time, a cancellation is announced at once.
  claim if not (old @winder).is_crossing() and (old @canceled).items().first() is some(run) {
    result == :canceled(run)
  }

  // After those, a running mission that has more to do gives way if it's held or outranked.
  claim if old @current is some(job) and job.is_running() and not job.stack.is_finished(@script) {
    every observer: Observer {
      if (old self).is_free_to_choose() and (old self).agrees_with(observer) {
        is_first(job.run, observer.places) or result == :suspended(job.run)
      }
    }
  }

  if @winder.is_crossing() { return @continue_crossing() }
  if not @canceled.is_empty() { return @announce_cancellation() }
  if edit @current is some(job) and job.is_running() {
    here = @winder.node

    // A job with nothing left to do finishes instead, or it would be resumed only to exit again.
    if @queue.first != job.run and not job.stack.is_finished(@script) { return job.suspend(here) }

    start = @starts[job.run.mission]
    if job.stack.act_in(here, start, job.origin, @script, edit @tree) is some(action) {
      job.stage = :just_acted
      proof own_action_keeps_the_rules(old self, self, action)
      return :command(:act(action))
    }

    // It has finished, or opened one scope, or returned out of some.
    job.stage = :running
    if job.stack.top.node == here { return @finish(job.run) }
    @winder.begin_toward(job.stack.top.node, @tree)
    prove every observer: Observer {
      if (old self).agrees_with(observer) { @has_told(observer) }
    }

    return @continue_crossing()
  }

  if @needs_switch() { @plan_switch() }
  @continue_switch()
}

// Like `next`, for a caller who only wants the commands.
pub fn Machine.next_command(edit self) -> Command? {
  // It stops at the first command or at the end, and returns what it stopped at.
  claim before Machine.next { not Machine.next returned (none | some(:command(_))) }
  claim last Machine.next returned event
    and if result is some(command) { event == :command(command) } else { event is none }

  loop {
    if try @next() is :command(command) { return command }
  }
}

// The settings of a drone that has obeyed every command so far.
pub fn Machine.settings(self) -> Settings {
  claim every observer: Observer {
    if @agrees_with(observer) { result == observer.settings }
  }

  @winder.settings
}

// Words one of this machine's events for a log.
pub fn Machine.describe(self, event: Event) -> Text {
  match event {
    :command(command) => "{command}"
    :entered(scope) => "entered {scope.name}"
    :exited(scope) => "exited {scope.name}"
    :nested(scope) => "nested {scope.name}"
    :unnested(scope) => "unnested {scope.name}"
    :started(run) => "started {run.mission.name}"
    :finished(run) => "finished {run.mission.name}"
    :canceled(run) => "canceled {run.mission.name}"
    :suspended(run) => "suspended {run.mission.name}"
    :resumed(run) => "resumed {run.mission.name}"
  }
}

// Whether a waiting job should become the current one, or the current one is held.
fn Machine.needs_switch(self) -> Bool { @queue.first != @current?.run }

// Plans from wherever the drone is now, which may be partway through another switch. If every run
// is held, the plan is to exit every scope.
fn Machine.plan_switch(edit self) {
  proved require not @is_running(), @is_free_to_choose(), @needs_switch()

  claim not @needs_switch()
  claim every observer: Observer {
    if (old self).agrees_with(observer) { @agrees_with(observer) }
  }

  if @current.take() is some(displaced) { @waiting.put(displaced.run, displaced) }

  var destination = root
  if @queue.first is some(first) {
    job = @waiting.swap_remove(first) else panic("each run in the queue has a job")
    destination = job.next_node()
    @current = job
  }

  @route.plan(@winder.node, destination, @tree)
}

fn Machine.continue_crossing(edit self) -> Event? {
  proved require @winder.is_crossing()

  claim every observer: Observer {
    if (old self).has_told(observer)
        and (@canceled.is_empty() or (old self).agrees_with(observer)) {
      observer.allows(result, @script)
    }
  }

  claim every observer: Observer {
    if (old self).has_told(observer) { @agrees_with(observer.after(result)) }
  }

  @winder.next(@script, @tree)
}

fn Machine.continue_switch(edit self) -> Event? {
  proved require not @is_running(), @is_free_to_choose(), not @needs_switch()

  claim @keeps_the_rules(old self, result)

  if @route.exits > 0 {
    @route.exits -= 1
    @winder.begin_exit(@tree)
  } else if @route.entries.pop() is some(node) {
    proof one_deeper_is_child(@tree, node, @winder.node)
    @winder.begin_entry(node)
  } else {
    edit job = try @current
    was = replace(edit job.stage, :running)
    return if was is :unstarted { :started(job.run) } else { :resumed(job.run) }
  }

  prove every observer: Observer {
    if (old self).agrees_with(observer) { @has_told(observer) }
  }

  @continue_crossing()
}

fn Machine.finish(edit self, run: Run) -> Event {
  proved require @is_free_to_choose()
  proved require @current is some(job) and job.run == run and job.stage is :running

  claim @keeps_the_rules(old self, result)

  @queue.remove(run)
  @current = none
  @route.plan_to_exit_all(@winder.node, @tree)
  :finished(run)
}

fn Machine.announce_cancellation(edit self) -> Event {
  proved require not @winder.is_crossing(), not @canceled.is_empty()

  claim @keeps_the_rules(old self, result)

  // This news becomes the latest event, so it's too late to report an action.
  if edit @current is some(job) and job.stage is :just_acted { job.stage = :running }

  run = @canceled.pop_front() else panic("a run has been canceled")
  if @current?.run == run {
    @current = none
    @route.plan_to_exit_all(@winder.node, @tree)
  } else {
    @waiting.swap_remove(run)
  }

  :canceled(run)
}
