test "one change for each field reaches any settings" (start: Settings, wanted: Settings) {
  var settings = start
  for _ in 0..4 {
    if settings.next_change(wanted) is some(setting) { settings.apply(setting) }
  }

  expect settings == wanted
}

expect Settings {}.next_change(Settings { zoom: 4 }) == :zoom(4)
expect "{Command.act(:photograph(Point { east: 3, north: -4 }))}" == "photograph (3, -4)"
expect "{Command.set(:speed(5))}" == "speed 5 m/s"
