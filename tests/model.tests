// A slow, plain machine to compare the real one with. It writes each mission out in full, keeps
// open scopes in lists, and works settings out from the defaults every time.
import missions { Action, Event, Machine, Point, Run, RunStatus, ScopeId, Setting, Step }
import ./worlds { Control, Operation, Request, World }

type Token = open(ScopeId) | close | act(Action)

// `scopes` are those that the job needs in order to start or resume.
type Job { run: Run, tokens: List<Token>, scopes: List<ScopeId>, has_started: Bool = false }

data Place { run: Run, urgency: Int, is_held: Bool = false }

type Model {
  world: World,
  requests: Int = 0,
  // Every run that isn't over. One that's requested, or treated as if it were, goes to the end.
  line: List<Place> = [],
  jobs: List<Job> = [],
  running: Job? = none,
  // The running job's first token has been sent. It only counts as done at the next event.
  is_acting: Bool = false,
  open: List<ScopeId> = [],
  pending: Deque<Event> = Deque(),
}

fn tokens_of(world: World, steps: [Step], origin: Point) -> List<Token> {
  var tokens = List<Token>()
  for step in steps {
    match step {
      :act(:fly_to(point)) => tokens.push(:act(:fly_to(sum_of(origin, point))))
      :act(:photograph(point)) => tokens.push(:act(:photograph(sum_of(origin, point))))
      :act(action) => tokens.push(:act(action))
      :call(routine) => tokens += tokens_of(world, world.routines[Int(routine)], origin)
      :inside(scopes, routine) => {
        for scope in scopes { tokens.push(:open(scope)) }
        tokens += tokens_of(world, world.routines[Int(routine)], origin)
        for _ in scopes { tokens.push(:close) }
      }
      :repeat(times, stride, routine) => {
        var moved = origin
        for _ in 0..times {
          tokens += tokens_of(world, world.routines[Int(routine)], moved)
          moved = sum_of(moved, stride)
        }
      }
    }
  }

  tokens
}

fn sum_of(a: Point, b: Point) -> Point { Point { east: a.east + b.east, north: a.north + b.north } }

fn Job.shift(edit self, offset: Point) {
  @tokens = @tokens.map(token => match token {
    :act(:fly_to(point)) => Token.act(:fly_to(sum_of(point, offset)))
    :act(:photograph(point)) => Token.act(:photograph(sum_of(point, offset)))
    else => token
  })
}

// The scopes that a mission begins and ends with are left to the switches around it.
fn Model.request(edit self, request: Request) {
  var tokens = tokens_of(@world, @world.missions[Int(request.mission)], request.origin)
  var scopes = List<ScopeId>()
  while tokens.last() is some(:close) { _ = tokens.pop() }
  while tokens.first() is some(:open(scope)) {
    scopes.push(scope)
    tokens.remove(0)
  }

  run = Run { mission: request.mission, number: @requests }
  @requests += 1
  @line.push(Place { run, urgency: request.urgency })
  @jobs.push(Job { run, tokens, scopes })
}

// Returns whether the control is accepted.
fn Model.control(edit self, control: Control, run: Run) -> Bool {
  at = @line.find_where(place => place.run == run) else return false
  match control {
    :cancel => {
      @line.remove(at)
      if @running?.run == run { @running = none }
      @jobs.retain(other => other.run != run)
      @pending.push_back(:canceled(run))
    }
    :hold => @line[at].is_held = true
    :release => if @line[at].is_held {
      place = @line.remove(at)
      @line.push(Place { ..place, is_held: false })
    }
    :set_urgency(urgency) => if @line[at].urgency != urgency {
      place = @line.remove(at)
      @line.push(Place { ..place, urgency })
    }
    :shift(offset) => {
      if edit @running is some(job) and job.run == run { job.shift(offset) }
      for edit job in @jobs {
        if job.run == run { job.shift(offset) }
      }
    }
  }

  true
}

// Returns whether the report is accepted. A job that has been canceled is no longer running.
fn Model.report_not_done(edit self) -> Bool {
  replace(edit @is_acting, false) and @running is not none
}

// Returns whether the operation is accepted.
fn Model.try_operation(edit self, operation: Operation) -> Bool {
  match operation {
    :request(request) => {
      @request(request)
      true
    }
    :control(control, run) => @control(control, run)
    :report => @report_not_done()
  }
}

fn Model.not_held(self) -> List<Place> {
  @line.filter(place => not place.is_held).sorted_by(place => -place.urgency)
}

fn Model.chosen(self) -> Run? { @not_held().first()?.run }

fn Model.runs(self) -> List<RunStatus> {
  held = @line.filter(place => place.is_held).sorted_by(place => place.run.number)
  (@not_held() + held).map(place => RunStatus {
    run: place.run,
    urgency: place.urgency,
    is_held: place.is_held,
    progress: match @jobs.first_where(job => job.run == place.run) {
      some(job) => if job.has_started { :suspended } else { :unstarted }
      none => :running
    },
  })
}

fn Model.next(edit self) -> Event? {
  if @is_acting and edit @running is some(job) { job.tokens.remove(0) }
  @is_acting = false
  if @pending.is_empty() {
    if @running.take() is some(job) { @advance(job) } else { @switch() }
  }

  @pending.pop_front()
}

fn Model.advance(edit self, take job: Job) {
  if job.tokens.is_empty() {
    @pending.push_back(:finished(job.run))
    @line.retain(place => place.run != job.run)
  } else if @chosen() != job.run {
    @pending.push_back(:suspended(job.run))
    @jobs.push(Job { ..job, scopes: @open, has_started: true })
  } else {
    match job.tokens[0] {
      :open(scope) => @enter(scope)
      :close => @exit()
      :act(action) => @send([action])
    }

    @is_acting = job.tokens[0] is :act(_)
    if not @is_acting { job.tokens.remove(0) }
    @running = job
  }
}

fn Model.switch(edit self) {
  chosen = @chosen()
  found = @jobs.find_where(job => job.run == chosen)
  wanted: List<ScopeId> = if found is some(at) { @jobs[at].scopes } else { [] }
  if wanted.first_items(@open.size) != @open {
    @exit()
  } else if wanted != @open {
    @enter(wanted[@open.size])
  } else if found is some(at) {
    job = @jobs.remove(at)
    @pending.push_back(if job.has_started { :resumed(job.run) } else { :started(job.run) })
    @running = job
  }
}

fn Model.enter(edit self, scope: ScopeId) {
  was_open = @open.has(scope)
  @move_to(@open + [scope])
  if was_open { return @pending.push_back(:nested(scope)) }
  @send(@world.scopes[Int(scope)].entry)
  @pending.push_back(:entered(scope))
}

fn Model.exit(edit self) {
  var outer = copy @open
  scope = outer.pop() else panic("a scope is open")
  stays_open = outer.has(scope)
  if not stays_open { @send(@world.scopes[Int(scope)].exit) }
  @move_to(outer)
  @pending.push_back(if stays_open { :unnested(scope) } else { :exited(scope) })
}

fn Model.send(edit self, actions: [Action]) {
  for action in actions { @pending.push_back(:command(:act(action))) }
}

fn Model.move_to(edit self, take open: List<ScopeId>) {
  before = settings_in(@world, @open)
  @open = open
  for setting in settings_in(@world, @open) {
    if not before.has(setting) { @pending.push_back(:command(:set(setting))) }
  }
}

fn settings_in(world: World, open: [ScopeId]) -> [Setting; 4] {
  defaults = worlds.defaults
  var settings: [Setting; 4] = [
    :height(defaults.height),
    :speed(defaults.speed),
    :zoom(defaults.zoom),
    :band(defaults.band),
  ]
  for scope in open {
    for setting in world.scopes[Int(scope)].settings {
      settings[
        match setting {
          :height(_) => 0
          :speed(_) => 1
          :zoom(_) => 2
          :band(_) => 3
        }
      ] = setting
    }
  }

  settings
}

test "the machine agrees with the plain one, event for event" (seed: u32) {
  for world in worlds.variations(seed) {
    var model = Model { world }, machine = Machine.new(world.script)
    for operations in world.timeline {
      for operation in operations {
        expect operation.try_on(edit machine) == model.try_operation(operation)
      }

      expect machine.runs() == model.runs()
      expect machine.next() == model.next()
    }

    while model.next() is some(event) { expect machine.next() == event }
    expect machine.next() is none and machine.runs() == model.runs()
  }
}
