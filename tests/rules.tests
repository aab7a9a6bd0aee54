// The rules in NOTES.md, checked from the events alone, in case the plain machine shares a mistake.
import missions { Event, Photo, Point, Run, ScopeId, Settings }
import random
import ./farm { Farm, high_photos }
import ./worlds { Operation, Request, World }

// What a caller has asked of one run, whether or not the machine accepted it.
data Orders { is_held: Bool = false, is_canceled: Bool = false, shifts: List<Point> = [] }

// Adds the operations to each run's orders, which are kept by its number.
fn note(edit orders: List<Orders>, operations: [Operation]) {
  for operation in operations {
    match operation {
      :request(_) => orders.push(Orders {})
      :control(:cancel, run) => orders[run.number].is_canceled = true
      :control(:hold, run) => orders[run.number].is_held = true
      :control(:release, run) => orders[run.number].is_held = false
      :control(:shift(offset), run) => orders[run.number].shifts.push(offset)
      :control(:set_urgency(_), _) | :report => {}
    }
  }
}

fn flights(seed: u32) -> List<List<Event>> {
  worlds.variations(seed).map(world => world.fly().filter_map(event => event))
}

test "entries and exits alternate, and the innermost scope is exited first" (seed: u32) {
  for events in flights(seed) {
    var open = List<ScopeId>()
    for event in events {
      if event is :entered(scope) {
        expect not open.has(scope)
        open.push(scope)
      }

      if event is :exited(scope) { expect open.pop() == scope }
    }

    expect open.is_empty()
  }
}

test "a resumed mission has the settings that it was suspended with" (seed: u32) {
  for world in worlds.variations(seed) {
    var settings = worlds.defaults, saved = Map<Run, Settings>()
    for event in world.fly().filter_map(event => event) {
      if event is :command(:set(setting)) { settings.apply(setting) }
      if event is :suspended(run) { saved[run] = settings }
      if event is :resumed(run) { expect saved.swap_remove(run) == settings }
      if event is :canceled(run) { saved.swap_remove(run) }
    }

    var orders = List<Orders>()
    for operations in world.timeline { note(edit orders, operations) }
    expect saved.all((run, _) => orders[run.number].is_held) and settings == worlds.defaults
  }
}

test "whenever there's no next event, each run is held or has ended once" (seed: u32) {
  for world in worlds.variations(seed) {
    var orders = List<Orders>(), ended = Set<Int>()
    for time, event in world.fly() {
      note(edit orders, world.operations_at(time))
      if event is some(:finished(run) | :canceled(run)) {
        expect ended.add(run.number)
        expect orders[run.number].is_canceled == (event is some(:canceled(_)))
      }

      if event is none {
        for number, asked in orders {
          expect ended.has(number) or (asked.is_held and not asked.is_canceled)
        }
      }
    }
  }
}

// The times of the actions that belong to an entry or exit, which are the last before its news.
fn routine_times(world: World, events: [Event?]) -> Set<Int> {
  var actions = List<Int>(), times = Set<Int>()
  for time, event in events {
    match event {
      some(:command(:act(_))) => actions.push(time)
      some(:entered(id)) => times.extend(actions.last_items(world.scopes[Int(id)].entry.size))
      some(:exited(id)) => times.extend(actions.last_items(world.scopes[Int(id)].exit.size))
      else => {}
    }
  }

  times
}

fn shifted(event: Event?, shifts: [Point]) -> Event? {
  match event {
    some(:command(:act(:fly_to(point)))) => :command(:act(:fly_to(total(shifts + [point]))))
    some(:command(:act(:photograph(point)))) => :command(:act(:photograph(total(shifts + [point]))))
    else => event
  }
}

fn total(points: [Point]) -> Point {
  Point { east: i32(points.sum(point => point.east)), north: i32(points.sum(point => point.north)) }
}

test "shifts move a run's own points by their sum, and change no other event" (seed: u32) {
  var rng = random.new(u64(seed))
  for variation in 0..10 {
    var world = World.new(u64(seed) * 10 + u64(variation))
    world.add_controls(edit rng)
    unshifted = world.fly()
    in_routines = routine_times(world, unshifted)
    world.add_shifts(edit rng)

    var orders = List<Orders>(), running: Run? = none, expected = copy unshifted
    for time, event in unshifted {
      note(edit orders, world.operations_at(time))
      if event is some(:started(run) | :resumed(run)) { running = run }
      if not in_routines.has(time) and running is some(run) {
        expected[time] = shifted(event, orders[run.number].shifts)
      }
    }

    expect world.fly() == expected
  }
}

// An action of a run's own steps, and the scopes and settings that it was sent in.
data Attempt { event: Event?, scopes: List<ScopeId>, settings: Settings }

// Returns each attempt by its time, with the run that made it.
fn attempts_in(world: World, events: [Event?]) -> Map<Int, (Run, Attempt)> {
  in_routines = routine_times(world, events)
  var attempts = Map<Int, (Run, Attempt)>(), running: Run? = none
  var scopes = List<ScopeId>(), settings = worlds.defaults
  for time, event in events {
    match event {
      some(:started(run) | :resumed(run)) => running = run
      some(:entered(scope) | :nested(scope)) => scopes.push(scope)
      some(:exited(_) | :unnested(_)) => _ = scopes.pop()
      some(:command(:set(setting))) => settings.apply(setting)
      some(:command(:act(_))) if not in_routines.has(time) => {
        run = running else panic("only a run that has started can act")
        attempts[time] = (run, Attempt { event, scopes, settings })
      }
      else => {}
    }
  }

  attempts
}

fn attempts_alone(world: World, request: Request) -> List<Attempt> {
  alone = World { script: world.script, scopes: world.scopes, timeline: [[:request(request)]] }
  attempts_in(alone, alone.fly()).map((_, made) => made.1)
}

test "a run repeats an action until it's done, and only finishes once it has done them all" (
  seed: u32,
) {
  var rng = random.new(u64(seed))
  for variation in 0..10 {
    var world = World.new(u64(seed) * 10 + u64(variation))
    world.add_reports(edit rng)
    if variation % 2 == 0 {
      world.add_shifts(edit rng)
      world.add_controls(edit rng)
    }

    events = world.fly()
    attempts = attempts_in(world, events)

    // These are by run number.
    alone = world.requests().map(request => attempts_alone(world, request))
    var done = List.filled(alone.size, 0), orders = List<Orders>()
    for time, event in events {
      note(edit orders, world.operations_at(time))
      if event is some(:finished(run)) { expect done[run.number] == alone[run.number].size }
      (run, attempt) = attempts.get(time) else continue
      due = alone[run.number][done[run.number]]
      expect attempt == Attempt { ..due, event: shifted(due.event, orders[run.number].shifts) }
      if not world.operations_at(time + 1).has(:report) { done[run.number] += 1 }
    }
  }
}

type Small = Int where 0 <= it <= 15
data Interruption { delay: Small, urgency: Small, is_battery_change: Bool }

test "however it's interrupted, the drone takes every photo once, as planned" (
  interruptions: List<Interruption>,
) {
  var farm = Farm.new(), looks = List<Photo>()
  farm.machine.request(farm.survey)
  for at, interruption in interruptions {
    for _ in 0..interruption.delay {
      if farm.machine.next() is some(:command(command)) { farm.drone.obey(command) }
      expect farm.machine.settings() == farm.drone.settings
    }

    if interruption.is_battery_change {
      farm.machine.request(farm.battery, interruption.urgency)
    } else {
      place = Point { north: i32(at + 1) }
      farm.machine.request(farm.look, interruption.urgency, place)
      looks.push(Photo { place, settings: Settings { zoom: 4 } })
    }
  }

  _ = farm.fly_until("none")
  expect farm.drone.photos.sorted_by(photo => photo.place.north)
    == high_photos([0, 50, 100]) + looks
  expect not farm.drone.is_flying and not farm.drone.is_camera_on
}

test "under any controls, a run takes its photos in order, and none while held or canceled" (
  seed: u32,
) {
  var rng = random.new(u64(seed)), farm = Farm.new()

  // Each survey's photos are as far north as its number.
  runs =
    List.filled_by(6, north => farm.machine.request(farm.survey, 0, Point { north: i32(north) }))
  var taken = [0; 6], is_held = [false; 6], is_canceled = [false; 6]
  for _ in 0..300 {
    if rng.below(4) == 0 {
      control = worlds.random_control(edit rng)
      at = rng.below(runs.size)
      control.apply(edit farm.machine, runs[at]) catch :unknown_run {}
      if control is :cancel { is_canceled[at] = true }
      if control is :hold | :release { is_held[at] = control is :hold }
    }

    event = farm.machine.next()
    if event is some(:finished(run)) { expect taken[run.number] == 3 }
    if event is some(:command(command)) { farm.drone.obey(command) }
    if event is some(:command(:act(:photograph(place)))) {
      expect not is_held[place.north] and not is_canceled[place.north]
      expect place.east == 50 * taken[place.north]
        and farm.drone.settings == Settings { height: 60 }
      taken[place.north] += 1
    }
  }
}
