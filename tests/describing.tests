import missions { Machine, Point, Scope, Script }

test "every kind of event and command has its own words" {
  var script = Script.new()
  flight = script.add_scope(Scope {
    name: "flight",
    entry: [:take_off, :start_camera],
    exit: [:stop_camera, :fly_to(Point { east: 1, north: -2 }), :land],
    settings: [:height(60), :speed(5), :zoom(2), :band(:thermal)],
  })

  photo = script.add_routine([:act(:photograph(Point { east: 3, north: 4 }))])
  twice = script.add_routine([:inside([flight], photo), :call(photo)])
  survey = script.add_mission("survey", [:inside([flight], twice)])
  recharge = script.add_mission("recharge", [:act(:swap_battery)])

  var machine = Machine.new(script), log = List<Text>()
  machine.request(recharge)
  while machine.next() is some(event) {
    if log.is_empty() { machine.request(survey, urgency: 1) }
    log.push(machine.describe(event))
  }

  expect log == [
    "started recharge", "suspended recharge", "height 60 m", "speed 5 m/s", "zoom 2x",
    "band thermal", "take off", "start camera", "entered flight", "nested flight", "started survey",
    "photograph (3, 4)", "unnested flight", "photograph (3, 4)", "finished survey", "stop camera",
    "fly to (1, -2)", "land", "height 30 m", "speed 10 m/s", "zoom 1x", "band visible",
    "exited flight", "resumed recharge", "swap battery", "finished recharge",
  ]
}
