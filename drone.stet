// A simulated drone. It refuses an action that it's in no state to take, so flying a script on it
// shows a missing or doubled entry or exit routine.

import ./commands { Action, Command, Point, Settings }

pub data Photo { place: Point, settings: Settings }

pub type Fault = in_the_air | on_the_ground | camera_is_on | camera_is_off | battery_too_low

Fault is Shown {
  fn text(self) -> Text {
    match self {
      :in_the_air => "the drone is in the air"
      :on_the_ground => "the drone is on the ground"
      :camera_is_on => "the camera is on"
      :camera_is_off => "the camera is off"
      :battery_too_low => "the battery is too low to fly that far"
    }
  }
}

// The battery is measured in the meters of level flight that it's good for. Nothing else drains it.
pub type Drone {
  full_charge: u32,
  pub readonly charge: u32,
  pub readonly settings: Settings,
  pub readonly place: Point = Point {},
  pub readonly is_flying: Bool = false,
  pub readonly is_camera_on: Bool = false,
  pub readonly photos: List<Photo> = [],
}

// Returns a drone on the ground at (0, 0), with a full battery and its camera off.
pub fn Drone.new(full_charge: u32, settings: Settings = Settings {}) -> Drone {
  claim result.settings == settings
    and result.charge == full_charge
    and result.full_charge == full_charge

  Drone { full_charge, charge: full_charge, settings }
}

pub fn Drone.obey(edit self, command: Command) fails Fault {
  claim never panics
  claim if fails { identical(self, old self) }

  // A setting is never refused, and no action changes one.
  claim match command {
    :set(setting) => succeeds and @settings == (old @settings).changed_by(setting)
    :act(_) => @settings == old @settings
  }

  claim if command is :act(action) { succeeds == (old self).can_take(action) }
  claim if fails :battery_too_low {
    command is :act(:fly_to(place) | :photograph(place)) and not is_in_range(@place, place, @charge)
  }

  claim if succeeds and command is :act(action) {
    @is_flying == (action is :take_off or (old @is_flying and action is not :land))
      and @is_camera_on
        == (action is :start_camera or (old @is_camera_on and action is not :stop_camera))
  } else {
    @is_flying == old @is_flying and @is_camera_on == old @is_camera_on
  }

  // A leg takes its length in charge, rounded up. Nothing else moves the drone or drains it.
  claim if succeeds and command is :act(:fly_to(place) | :photograph(place)) {
    from = old @place
    used = Int(old @charge) - @charge
    @place == place and is_in_range(from, place, used) and not is_in_range(from, place, used - 1)
  } else {
    is_swapped = succeeds and command is :act(:swap_battery)
    @place == old @place and @charge == if is_swapped { @full_charge } else { old @charge }
  }

  claim @full_charge == old @full_charge
  claim if succeeds and command is :act(:photograph(place)) {
    @photos == old @photos + [Photo { place, settings: @settings }]
  } else {
    @photos == old @photos
  }

  match command {
    :set(setting) => @settings.apply(setting)
    :act(action) => @act(action)
  }
}

fn Drone.act(edit self, action: Action) fails Fault {
  if fault_of(action, @is_flying, @is_camera_on) is some(fault) { fail fault }
  match action {
    :take_off => @is_flying = true
    :land => @is_flying = false
    :fly_to(place) => @fly_to(place)
    :start_camera => @is_camera_on = true
    :stop_camera => @is_camera_on = false
    :photograph(place) => {
      @fly_to(place)
      @photos.push(Photo { place, settings: @settings })
    }
    :swap_battery => @charge = @full_charge
  }
}

table fault_of(action: Action, is_flying: Bool, is_camera_on: Bool) -> Fault? {
  :take_off or :swap_battery            | true  | _     => :in_the_air
  :land or :fly_to(_) or :photograph(_) | false | _     => :on_the_ground
  :start_camera                         | _     | true  => :camera_is_on
  :stop_camera or :photograph(_)        | _     | false => :camera_is_off
  _                                     | _     | _     => none
}

fn Drone.fly_to(edit self, place: Point) fails Fault {
  east = i128(place.east) - @place.east
  north = i128(place.north) - @place.north
  squared_length = east * east + north * north
  if squared_length > i128(@charge) * @charge { fail Fault.battery_too_low }

  @charge -= u32(square_root_rounded_up(u64(squared_length)))
  @place = place
}

fn square_root_rounded_up(square: u64) -> u64 {
  claim square <= result * result and (result == 0 or (result - 1) * (result - 1) < square)

  root = square.isqrt()
  if root * root < square { root + 1 } else { root }
}

pub spec fn Drone.can_take(self, action: Action) -> Bool {
  match action {
    :take_off | :swap_battery => not @is_flying
    :land => @is_flying
    :start_camera => not @is_camera_on
    :stop_camera => @is_camera_on
    :fly_to(place) => @is_flying and is_in_range(@place, place, @charge)
    :photograph(place) => @is_flying and @is_camera_on and is_in_range(@place, place, @charge)
  }
}

pub spec fn is_in_range(from: Point, to: Point, meters: Int) -> Bool {
  east = Int(to.east) - from.east
  north = Int(to.north) - from.north
  meters >= 0 and east * east + north * north <= meters * meters
}
