import missions { Point, Scope }
import ./farm { Farm, coming_down, going_up }

test "every kind of event and command has its own words" {
  var farm = Farm.new()
  thermal = farm.script.add_scope(Scope {
    name: "thermal",
    entry: [:fly_to(Point { east: 5 })],
    exit: [:fly_to(Point { east: 1, north: -2 })],
    settings: [:height(60), :speed(5), :zoom(2), :band(:thermal)],
  })

  twice = farm.add_mission(
    "twice",
    [farm.flight, farm.camera, thermal],
    [:inside([thermal], farm.photo), :act(:photograph(Point { east: 3, north: 4 }))],
  )

  farm.machine.request(farm.battery)
  expect farm.fly_until("started battery") == ["started battery"]
  farm.machine.request(twice, urgency: 1)
  expect farm.fly_until("entered camera") == ["suspended battery"] + going_up
  expect farm.fly_until("exited thermal") == [
    "height 60 m", "speed 5 m/s", "zoom 2x", "band thermal", "fly to (5, 0)", "entered thermal",
    "nested thermal", "started twice", "photograph (0, 0)", "unnested thermal", "photograph (3, 4)",
    "finished twice", "fly to (1, -2)", "height 30 m", "speed 10 m/s", "zoom 1x", "band visible",
    "exited thermal",
  ]

  expect farm.fly_until("none")
    == coming_down + ["resumed battery", "swap battery", "finished battery", "none"]
}
