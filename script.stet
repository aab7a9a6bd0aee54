// The scopes, routines and missions that a machine can fly, compiled as they're added.
//
// A definition can only refer to earlier ones, so there's no recursion, and every mission ends.

import ./commands { Action, Point, Setting, Settings }

// An id belongs to the script that returned it.
pub type ScopeId = index of Script.scopes
pub type RoutineId = index of Script.routines
pub type MissionId = index of Script.missions

// The settings hold from before the entry routine until after the exit routine. Missions share a
// scope wherever they are, so the points in those two routines are measured from (0, 0). Between
// them, the routines have to land as often as they take off, and stop the camera as often as they
// start it.
pub data Scope {
  name: Text,
  entry: List<Action> = [],
  exit: List<Action> = [],
  settings: List<Setting> = [],
}

pub type Step =
  // Flies, photographs or swaps the battery. The rest is for scopes, which a switch can undo.
  // The action's point is measured from the routine's origin, which is its caller's.
  | act(Action)
  | call(RoutineId)
  // Calls the routine inside the scopes, of which the first is the outermost.
  | inside(List<ScopeId>, RoutineId)
  // Calls the routine this many times, and moves its origin by the Point after each.
  | repeat(u32, Point, RoutineId)

pub type Refusal = unknown_id | too_far | needs_scope | unbalanced_scope | unknown_run | no_action

Refusal is Shown {
  fn text(self) -> Text {
    match self {
      :unknown_id => "the id isn't from this script"
      :too_far => "the offsets add up to more than {max_reach} m"
      :needs_scope => "only a scope may take off, land, or start or stop the camera"
      :unbalanced_scope => "the scope doesn't leave flight and the camera as it found them"
      :unknown_run => "the run is over, or isn't from this machine"
      :no_action => "there's no action to send again"
    }
  }
}

internal type Instruction =
  | act(Action)
  | open(ScopeId)  // The scope stays open until the `end`.
  | call(Call)
  | end

internal data Call { address: u32, times: u32 = 1, stride: Point = Point {} }

// No point that the routine visits is further than `reach` from its origin, along either axis.
internal data Routine { address: u32, reach: Reach }
internal data Mission { name: Text, routine: Routine }

internal const max_reach = Int(i32.max_value())

internal type Reach = Int where 0 <= it <= max_reach

// Whether all the routine's points are in range when they're measured from `origin`.
internal fn Routine.fits_at(self, origin: Point) -> Bool {
  @reach + origin.longer_axis() <= max_reach
}

pub type Script {
  pub readonly defaults: Settings,
  internal readonly scopes: List<Scope> = [],
  internal readonly missions: List<Mission> = [],
  internal readonly code: List<Instruction> = [],
  routines: List<Routine> = [],
  // For each instruction, the reach of the routine that it's in.
  internal readonly reaches: ProofOnly<List<Reach>> = proof_only([]),
}
  claim every scope in @scopes { scope.is_balanced() }
  claim @reaches.size == @code.size and @code.size <= u32.max_value()
  claim every at, instruction in @code { @is_safe(instruction, @reaches[at]) }
  claim every at, instruction in @code {
    instruction is :end or @reaches.get(at + 1) == @reaches[at]
  }
  claim every routine in @routines { @reaches.get(routine.address) == routine.reach }
  claim every mission in @missions {
    @reaches.get(mission.routine.address) == mission.routine.reach
  }
  claim every pub method {
    @defaults == old @defaults
      and (old @scopes).is_prefix_of(@scopes)
      and (old @routines).is_prefix_of(@routines)
      and (old @missions).is_prefix_of(@missions)
  }

// Whether the instruction names only what's in the script, visits no point beyond `reach`, and
// leaves flight and the camera to the scopes.
internal spec fn Script.is_safe(self, instruction: Instruction, reach: Int) -> Bool {
  match instruction {
    :act(action) => action.extent() <= reach and action.is_neutral()
    :open(scope) => Int(scope) < @scopes.size
    :call(call) => call.address < @reaches.size
      and @reaches[call.address] + call.stride.extent() * max(call.times - 1, 0) <= reach
    :end => true
  }
}

spec fn Script.knows(self, step: Step) -> Bool {
  match step {
    :act(_) => true
    :call(routine) | :repeat(_, _, routine) => Int(routine) < @routines.size
    :inside(scopes, routine) => Int(routine) < @routines.size
      and every scope in scopes { Int(scope) < @scopes.size }
  }
}

spec fn Script.extent_of(self, step: Step) -> Int {
  require @knows(step)

  match step {
    :act(action) => action.extent()
    :call(routine) | :inside(_, routine) => @routines[routine].reach
    :repeat(times, stride, routine) =>
      @routines[routine].reach + stride.extent() * max(times - 1, 0)
  }
}

pub spec fn Script.accepts(self, steps: [Step]) -> Bool {
  every step in steps { @accepts_step(step) }
}

spec fn Script.accepts_step(self, step: Step) -> Bool {
  @knows(step) and @extent_of(step) <= max_reach and if step is :act(action) { action.is_neutral() }
}

// Whether `reach` is that of the furthest step, or 0 if there are none.
pub spec fn Script.is_reach_of(self, steps: [Step], reach: Int) -> Bool {
  every step in steps { @knows(step) and @extent_of(step) <= reach }
    and (reach == 0 or any step in steps { @extent_of(step) == reach })
}

// `defaults` are the settings outside every scope, which the drone has to start with.
pub fn Script.new(defaults: Settings = Settings {}) -> Script {
  claim result.defaults == defaults

  Script { defaults }
}

// The settings in force when these scopes are open, of which the first is the outermost.
pub spec fn Script.settings_in(self, open: [ScopeId]) -> Settings {
  innermost = open.last() else return @defaults
  outer = @settings_in(open[..open.size - 1])
  scope = @scopes.get(Int(innermost)) else return outer
  outer.overridden_by(scope.settings)
}

fn Scope.count_of(self, action: Action) -> Int {
  claim result == (@entry + @exit).count_of(action)

  @entry.count(other => other == action) + @exit.count(other => other == action)
}

fn Scope.is_balanced(self) -> Bool {
  @count_of(:take_off) == @count_of(:land) and @count_of(:start_camera) == @count_of(:stop_camera)
}

pub fn Script.add_scope(edit self, take scope: Scope) -> ScopeId fails Refusal {
  spec actions = (old scope).entry + (old scope).exit
  claim succeeds
    == (actions.count_of(:take_off) == actions.count_of(:land)
      and actions.count_of(:start_camera) == actions.count_of(:stop_camera))

  claim if fails { identical(self, old self) }
  claim if succeeds {
    @scopes == old @scopes + [scope] and Int(result) == old @scopes.size
  }

  if not scope.is_balanced() { fail :unbalanced_scope }
  @scopes.push(scope)
  ScopeId(@scopes.size - 1)
}

pub fn Script.add_routine(edit self, steps: [Step]) -> RoutineId fails Refusal {
  claim succeeds == (old self).accepts(steps)
  claim if fails { identical(self, old self) }
  claim if succeeds {
    Int(result) == old @routines.size
      and @routines.get(Int(result)) is some(added)
      and @routines == old @routines + [added]
      and (old self).is_reach_of(steps, added.reach)
  }

  routine = @compile(steps)
  @routines.push(routine)
  RoutineId(@routines.size - 1)
}

pub fn Script.add_mission(edit self, name: Str, steps: [Step]) -> MissionId fails Refusal {
  claim succeeds == (old self).accepts(steps)
  claim if fails { identical(self, old self) }
  claim if succeeds {
    Int(result) == old @missions.size
      and @missions.get(Int(result)) is some(added)
      and @missions == old @missions + [added]
      and added.name == name
      and (old self).is_reach_of(steps, added.routine.reach)
  }

  routine = @compile(steps)
  @missions.push(Mission { name, routine })
  MissionId(@missions.size - 1)
}

// Calls that would do nothing are left out, so a mission is over as soon as its last real step is.
fn Script.compile(edit self, steps: [Step]) -> Routine fails Refusal {
  claim succeeds == (old self).accepts(steps)
  claim if fails { identical(self, old self) }
  claim if succeeds { @reaches.get(result.address) == result.reach }
  claim if succeeds { (old self).is_reach_of(steps, result.reach) }

  var reach: Reach = 0
  for done, step in steps {
    invariant every i in 0..done { @accepts_step(steps[i]) and @extent_of(steps[i]) <= reach }

    reach = max(reach, @checked_reach(step))
  }

  var body = List<Instruction>()
  for step in steps {
    instruction = @compile_step(step)
    if not @does_nothing(instruction) { body.push(instruction) }
  }

  Routine { address: @add_code(body, reach), reach }
}

fn Script.compile_step(edit self, step: Step) -> Instruction {
  proved require @accepts_step(step)

  claim @is_safe(result, (old self).extent_of(step))
  claim (old @reaches).is_prefix_of(@reaches)

  match step {
    :act(action) => :act(action)
    :call(routine) => :call(Call { address: routine.address })
    :repeat(times, stride, routine) => :call(Call { address: routine.address, times, stride })
    :inside(scopes, routine) => {
      var wrapper = scopes.map(scope => Instruction.open(scope))
      call = Instruction.call(Call { address: routine.address })
      if not @does_nothing(call) { wrapper.push(call) }
      :call(Call { address: @add_code(wrapper, routine.reach) })
    }
  }
}

fn Script.does_nothing(self, instruction: Instruction) -> Bool {
  instruction is :call(call) and (call.times == 0 or @code[call.address] is :end)
}

fn Script.add_code(edit self, body: [Instruction], _reach: Reach) -> u32 {
  require @code.size + body.size < u32.max_value()
  proved require every instruction in body { @is_safe(instruction, _reach) }

  claim @reaches.get(result) == _reach and (old @reaches).is_prefix_of(@reaches)

  address = u32(@code.size)
  @code.extend(body)
  @code.push(:end)
  @reaches = proof_only(@reaches + range_list(0, body.size + 1).map(_ => _reach))
  address
}

// Checking ids and offsets here means that no mission can fail on one in flight. Every reason to
// refuse a step is checked in this one place, so the first step that's at fault gives the reason.
fn Script.checked_reach(self, step: Step) -> Reach fails Refusal {
  claim succeeds == @accepts_step(step)
  claim if succeeds { result == @extent_of(step) }

  match step {
    :act(:fly_to(point) | :photograph(point)) => extended_reach(0, point, 1)
    :act(:swap_battery) => 0
    :act(:take_off | :land | :start_camera | :stop_camera) => fail :needs_scope
    :call(routine) => @reach_of(routine)
    :repeat(times, stride, routine) => extended_reach(@reach_of(routine), stride, max(times, 1) - 1)
    :inside(scopes, routine) => {
      if scopes.any(scope => Int(scope) >= @scopes.size) { fail :unknown_id }
      @reach_of(routine)
    }
  }
}

fn Script.reach_of(self, routine: RoutineId) -> Reach fails Refusal {
  @routines.get(Int(routine))?.reach else fail :unknown_id
}

// The reach of a routine whose origin is moved by `offset`, `count` times.
fn extended_reach(reach: Reach, offset: Point, count: u32) -> Reach fails Refusal {
  spec total = reach + offset.extent() * count
  claim if total <= max_reach { succeeds and result == total } else { fails :too_far }

  Reach.of(reach + offset.longer_axis() * count) else fail :too_far
}
