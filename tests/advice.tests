// What README.md advises about landing and the defaults.
import missions { Drone, Machine, Photo, Point, Scope, Script, Settings }

const flight_scope = Scope { name: "flight", entry: [:take_off], exit: [:fly_to(Point {}), :land] }
const camera_scope = Scope { name: "camera", entry: [:start_camera], exit: [:stop_camera] }

// Returns the events up to and including `last`, and has the drone obey the commands.
fn fly_until(edit machine: Machine, edit drone: Drone, last: Str) -> List<Text> {
  var log = List<Text>()
  while log.last() != last {
    event = machine.next() else panic("the machine stopped before that event")
    if event is :command(command) { drone.obey(command) }
    log.push(machine.describe(event))
  }

  log
}

test "an entry routine that flies to its pad lands there after an interruption or a shift" {
  place = Point { east: 10, north: 10 }
  var script = Script.new()
  flight = script.add_scope(flight_scope)
  camera = script.add_scope(camera_scope)
  zoomed = script.add_scope(Scope { name: "zoomed", settings: [:zoom(4)] })
  pad = script.add_scope(Scope { name: "pad", entry: [:fly_to(place), :land], exit: [:take_off] })
  photo = script.add_routine([:act(:photograph(Point {}))])
  swap_battery = script.add_routine([:act(:swap_battery)])
  look = script.add_mission("look", [:inside([flight, camera, zoomed], photo)])
  pit_stop = script.add_mission("pit stop", [:inside([flight, pad], swap_battery)])

  var drone = Drone.new(10_000, script.defaults), machine = Machine.new(script)
  run = machine.request(pit_stop)
  _ = fly_until(edit machine, edit drone, "started pit stop")
  machine.request(look, urgency: 1, origin: Point { east: 300, north: 400 })
  if each(false, true) { machine.shift(run, Point { east: 2, north: -1 }) }
  _ = fly_until(edit machine, edit drone, "finished look")
  expect fly_until(edit machine, edit drone, "swap battery") == [
    "zoom 1x", "exited zoomed", "stop camera", "exited camera", "fly to (10, 10)", "land",
    "entered pad", "resumed pit stop", "swap battery",
  ]

  expect drone.place == place
}

test "a drone that's started with the script's defaults has them, although none is sent" {
  var script = Script.new(Settings { height: 60 })
  flight = script.add_scope(flight_scope)
  camera = script.add_scope(camera_scope)
  high = script.add_scope(Scope { name: "high", settings: [:height(60)] })
  photo = script.add_routine([:act(:photograph(Point {}))])
  line = script.add_routine([:repeat(3, Point { east: 50 }, photo)])
  row = script.add_mission("row", [:inside([flight, camera, high], line)])

  var drone = Drone.new(full_charge: 1000, settings: script.defaults)
  var machine = Machine.new(script)
  machine.request(row)
  log = fly_until(edit machine, edit drone, "exited flight")
  expect not log.any(event => event.starts_with("height"))
  expect drone.photos == [0, 50, 100].map(east => Photo {
    place: Point { east: i32(east) },
    settings: Settings { height: 60 },
  })
}
