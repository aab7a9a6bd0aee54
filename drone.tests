fn drone_after(actions: [Action]) -> Drone {
  var drone = Drone.new(100)
  for action in actions { drone.obey(:act(action)) }
  drone
}

test "a drone flies with the settings that it was made with" (settings: Settings) {
  var drone = Drone.new(100, settings)
  for action in [Action.take_off, :start_camera, :photograph(Point {})] { drone.obey(:act(action)) }
  expect drone.photos == [Photo { place: Point {}, settings }]
}

test "a photo records its place and the settings" {
  place = Point { east: 30, north: -40 }
  var drone = drone_after([:take_off, :start_camera])
  drone.obey(:set(:zoom(4)))
  drone.obey(:act(:photograph(place)))
  expect drone.photos == [Photo { place, settings: Settings { zoom: 4 } }]
  expect drone.place == place and drone.charge == 50
}

test "a battery can be flown until it's empty, and swapped on the ground" {
  edge = Point { east: 100 }
  expect drone_after([:take_off, :fly_to(edge)]).charge == 0
  expect drone_after([:take_off, :fly_to(edge), :land, :swap_battery]).charge == 100
  expect drone_after([:take_off, :fly_to(Point { east: 100, north: 1 })]) fails :battery_too_low
}

test "each leg is measured from where the last one ended, and rounded up" {
  legs = [
    Action.take_off,
    :fly_to(Point { east: 3, north: 4 }),
    :fly_to(Point { east: 2, north: 5 }),
  ]
  expect drone_after(legs).charge == 100 - 5 - 2
}

test "a very long leg takes exactly its length, rounded up" {
  (east, north, meters) =
    each((67_108_864, 1, 67_108_865), (3 * 303_700_181, 4 * 303_700_181, 5 * 303_700_181))

  var drone = Drone.new(u32(meters))
  drone.obey(:act(:take_off))
  expect drone.obey(:act(:fly_to(Point { east: i32(east), north: i32(north) }))) succeeds
  expect drone.charge == 0
}

test "the drone refuses what it can't do" {
  here = Point {}
  expect drone_after([:take_off, each(:take_off, :swap_battery)]) fails :in_the_air
  expect drone_after([each(:land, :fly_to(here), :photograph(here))]) fails :on_the_ground
  expect drone_after([:start_camera, :start_camera]) fails :camera_is_on
  expect drone_after([:take_off, each(:stop_camera, :photograph(here))]) fails :camera_is_off
}

test "a flight to anywhere arrives or is refused" (place: Point) {
  var drone = drone_after([:take_off])
  drone.obey(:act(:fly_to(place))) catch fault {
    expect fault == :battery_too_low and drone.place == Point {}
    return
  }

  expect drone.place == place
}

test "each fault has its own words" {
  expect Fault.all.map(fault => "{fault}") == [
    "the drone is in the air",
    "the drone is on the ground",
    "the camera is on",
    "the camera is off",
    "the battery is too low to fly that far",
  ]
}
