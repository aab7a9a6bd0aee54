fn drone_after(actions: [Action]) -> Drone {
  var drone = Drone.new(100)
  for action in actions { drone.obey(:act(action)) }
  drone
}

test "a photo records its place and the settings" {
  place = Point { east: 30, north: -40 }
  var drone = drone_after([:take_off, :start_camera])
  drone.obey(:set(:zoom(4)))
  drone.obey(:act(:photograph(place)))
  expect drone.photos == [Photo { place, settings: Settings { zoom: 4 } }]
  expect drone.place == place and drone.charge == 50
}

test "a battery can be flown until it's empty, and swapped on the ground" {
  edge = Point { east: 100 }
  expect drone_after([:take_off, :fly_to(edge)]).charge == 0
  expect drone_after([:take_off, :fly_to(edge), :land, :swap_battery]).charge == 100
  expect drone_after([:take_off, :fly_to(Point { east: 100, north: 1 })]) fails :battery_too_low
}

test "the drone refuses what it can't do" {
  here = Point {}
  expect drone_after([:take_off, each(:take_off, :swap_battery)]) fails :in_the_air
  expect drone_after([each(:land, :fly_to(here), :photograph(here))]) fails :on_the_ground
  expect drone_after([:start_camera, :start_camera]) fails :camera_is_on
  expect drone_after([:take_off, each(:stop_camera, :photograph(here))]) fails :camera_is_off
}

test "a flight to anywhere arrives or is refused" (place: Point) {
  var drone = drone_after([:take_off])
  drone.obey(:act(:fly_to(place))) catch fault {
    expect fault == :battery_too_low and drone.place == Point {}
    return
  }

  expect drone.place == place
}
