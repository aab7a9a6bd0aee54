// A small farm's missions, for other tests to fly.
import missions { Machine, MissionId, Point, Scope, Script }

pub data Farm { machine: Machine, survey: MissionId, look: MissionId, recharge: MissionId }

pub fn Farm.new() -> Farm {
  var script = Script.new()
  flight =
    script.add_scope(Scope { name: "flight", entry: [:take_off], exit: [:fly_to(Point {}), :land] })
  camera = script.add_scope(Scope { name: "camera", entry: [:start_camera], exit: [:stop_camera] })
  high = script.add_scope(Scope { name: "high", settings: [:height(40)] })
  close = script.add_scope(Scope { name: "close", settings: [:zoom(4)] })

  photo = script.add_routine([:act(:photograph(Point {}))])
  row = script.add_routine([:repeat(3, Point { east: 10 }, photo)])
  survey = script.add_mission("survey", [:inside([flight, camera, high], row)])
  look = script.add_mission("look", [:inside([flight, camera, close], photo)])
  recharge = script.add_mission("recharge", [:act(:swap_battery)])
  Farm { machine: Machine.new(script), survey, look, recharge }
}

// Returns the events up to and including `last`.
pub fn Farm.fly_until(edit self, last: Str) -> List<Text> {
  var log = List<Text>()
  while log.last() != last {
    event = @machine.next() else panic("the machine stopped before that event")
    log.push(@machine.describe(event))
  }

  log
}
