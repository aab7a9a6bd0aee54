// The rules in NOTES.md, checked from the events alone, in case the plain machine shares a mistake.
import missions { Drone, Event, Photo, Point, Run, ScopeId, Settings }
import ./farm { Farm }
import ./worlds

fn flights(seed: u32) -> List<List<Event>> {
  worlds.variations(seed).map(world => world.fly().filter_map(event => event))
}

test "entries and exits alternate, and the innermost scope is exited first" (seed: u32) {
  for events in flights(seed) {
    var open = List<ScopeId>()
    for event in events {
      if event is :entered(scope) {
        expect not open.has(scope)
        open.push(scope)
      }

      if event is :exited(scope) { expect open.pop() == scope }
    }

    expect open.is_empty()
  }
}

test "a resumed mission has the settings that it was suspended with" (seed: u32) {
  for events in flights(seed) {
    var settings = worlds.defaults, saved = Map<Run, Settings>()
    for event in events {
      if event is :command(:set(setting)) { settings.apply(setting) }
      if event is :suspended(run) { saved[run] = settings }
      if event is :resumed(run) { expect saved.swap_remove(run) == settings }
      if event is :canceled(run) { saved.swap_remove(run) }
    }

    expect saved.is_empty() and settings == worlds.defaults
  }
}

type Small = Int where 0 <= it <= 15
data Interruption { delay: Small, urgency: Small, is_recharge: Bool }

test "however it's interrupted, the drone takes every photo once, as planned" (
  interruptions: List<Interruption>,
) {
  var farm = Farm.new(), drone = Drone.new(1_000_000), looks = List<Photo>()
  farm.machine.request(farm.survey)
  for at, interruption in interruptions {
    for _ in 0..interruption.delay {
      if farm.machine.next() is some(:command(command)) { drone.obey(command) }
      expect farm.machine.settings() == drone.settings
    }

    if interruption.is_recharge {
      farm.machine.request(farm.recharge, interruption.urgency)
    } else {
      place = Point { north: i32(at + 1) }
      farm.machine.request(farm.look, interruption.urgency, place)
      looks.push(Photo { place, settings: Settings { zoom: 4 } })
    }
  }

  while farm.machine.next_command() is some(command) { drone.obey(command) }

  survey = [0, 10, 20].map(east => Photo {
    place: Point { east: i32(east) },
    settings: Settings { height: 40 },
  })

  expect drone.photos.sorted_by(photo => photo.place.north) == survey + looks
  expect not drone.is_flying and not drone.is_camera_on
}
