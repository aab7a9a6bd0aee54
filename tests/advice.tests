// What README.md advises about landing and the defaults.
import missions { Point, Scope, Settings }
import ./farm { Farm, high_photos }

test "an entry routine that flies to its pad lands there after an interruption or a shift" {
  place = Point { east: 10, north: 10 }
  var farm = Farm.new()
  pad = farm.script.add_scope(Scope {
    name: "pad",
    entry: [:fly_to(place), :land],
    exit: [:take_off],
  })

  pit_stop = farm.add_mission("pit stop", [farm.flight, pad], [:act(:swap_battery)])

  run = farm.start(pit_stop, "started pit stop")
  farm.machine.request(farm.look, urgency: 1, origin: Point { east: 300, north: 400 })
  if each(false, true) { farm.machine.shift(run, Point { east: 2, north: -1 }) }
  _ = farm.fly_until("finished look")
  expect farm.fly_until("swap battery") == [
    "zoom 1x", "exited zoomed", "stop camera", "exited camera", "fly to (10, 10)", "land",
    "entered pad", "resumed pit stop", "swap battery",
  ]

  expect farm.drone.place == place
}

test "a drone that's started with the script's defaults has them, although none is sent" {
  var farm = Farm.new(defaults: Settings { height: 60 })
  farm.machine.request(farm.survey)
  expect not farm.fly_until("exited flight").any(event => event.starts_with("height"))
  expect farm.drone.photos == high_photos([0, 50, 100])
}
