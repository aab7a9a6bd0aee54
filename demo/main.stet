// Surveys a field, takes a closer look at a sick plant, and changes the battery when it runs low.
import missions { Drone, Machine, MissionId, Point, Scope, Script }

const home = Point {}
const sick_plant = Point { east: 50, north: 40 }
const full_charge = 600

// Enough for any one leg of the survey, and the flight home after it.
const reserve = 200

type Farm { script: Script, survey: MissionId, closer_look: MissionId, battery_change: MissionId }

fn Farm.new() -> Farm {
  var script = Script.new()
  flight =
    script.add_scope(Scope { name: "flight", entry: [:take_off], exit: [:fly_to(home), :land] })
  camera = script.add_scope(Scope { name: "camera", entry: [:start_camera], exit: [:stop_camera] })
  mapping = script.add_scope(Scope { name: "mapping", settings: [:height(60), :band(:infrared)] })
  close_up = script.add_scope(Scope { name: "close-up", settings: [:height(5), :zoom(4)] })

  photo = script.add_routine([:act(:photograph(Point {}))])
  row = script.add_routine([:repeat(3, Point { east: 50 }, photo)])
  field = script.add_routine([:repeat(3, Point { north: 40 }, row)])

  survey = script.add_mission("survey", [:inside([flight, camera, mapping], field)])
  closer_look = script.add_mission("closer look", [:inside([flight, camera, close_up], photo)])

  // It opens no scope, so switching to it is what brings the drone home.
  battery_change = script.add_mission("battery change", [:act(:swap_battery)])
  Farm { script, survey, closer_look, battery_change }
}

fn main() {
  farm = Farm.new()
  var drone = Drone.new(full_charge, farm.script.defaults), machine = Machine.new(farm.script)
  machine.request(farm.survey)

  while machine.next() is some(event) {
    :command(command) = event else {
      Console.print(machine.describe(event))
      continue
    }

    Console.print("    {command}")
    charge_before = drone.charge
    drone.obey(command)
    if drone.charge < reserve <= charge_before { machine.request(farm.battery_change, urgency: 2) }
    if command == :act(:photograph(sick_plant)) and drone.settings.band is :infrared {
      machine.request(farm.closer_look, urgency: 1, origin: sick_plant)
    }
  }

  Console.print("{drone.photos.size} photos taken")
}
