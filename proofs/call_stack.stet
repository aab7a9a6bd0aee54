// What makes a saved stack safe to go on from, and why running another mission doesn't spoil it.

part of call_stack

// Whether all that's left of the mission is in the script, and within `reach` of its origin.
internal spec fn CallStack.can_run(
  self,
  start: CallStack,
  reach: Int,
  script: Script,
  tree: ScopeTree,
) -> Bool {
  @inherited <= start.callers.size
    and is_runnable(start.callers[..@inherited] + @callers, @top, reach, script, tree)
}

internal spec fn can_start_all(starts: [CallStack], script: Script, tree: ScopeTree) -> Bool {
  every at, start in starts {
    tree.has(start.top.node) and script.missions.get(at) is some(mission) and every reach: Int {
      if reach >= mission.routine.reach {
        is_runnable(start.callers, start.top, reach, script, tree)
      }
    }
  }
}

// Whether `action` is that of the instruction just run, moved by the repeats that it's in and then
// by so many meters east and north.
internal spec fn CallStack.has_just_sent(
  self,
  action: Action,
  east: Int,
  north: Int,
  script: Script,
) -> Bool {
  script.code.get(Int(@top.address) - 1) is some(:act(scripted))
    and action.is_moved_from(scripted, @top.offset.east + east, @top.offset.north + north)
}

// Whether the instruction before the next is an action, which can be run again.
internal spec fn CallStack.is_after_action(self, script: Script) -> Bool {
  script.code.get(Int(@top.address) - 1) is some(:act(_)) and @top.round == 0
}

internal spec fn CallStack.is_before_action(self, script: Script) -> Bool {
  script.code.get(Int(@top.address)) is some(:act(_))
}

// An action as the script has it, how far it's to be moved, and the scopes that it's in.
internal spec data ActionStep { scripted: Action, east: Int, north: Int, scopes: List<ScopeId> }

internal spec fn ActionStep.moved_by(self, offset: Point) -> ActionStep {
  ActionStep { ..self, east: @east + offset.east, north: @north + offset.north }
}

// The instruction that's `back` before the next, if it's an action.
internal spec fn CallStack.action_step(
  self,
  back: Int,
  origin: Point,
  script: Script,
  tree: ScopeTree,
) -> ActionStep? {
  some(:act(scripted)) = script.code.get(Int(@top.address) - back) else return none
  ActionStep {
    scripted,
    east: Int(origin.east) + @top.offset.east,
    north: Int(origin.north) + @top.offset.north,
    scopes: tree.path(@top.node),
  }
}

// Whether this is `earlier`, one instruction further back.
internal spec fn CallStack.is_one_before(self, earlier: CallStack) -> Bool {
  self == CallStack { ..earlier, top: Frame { ..earlier.top, address: @top.address } }
    and @top.address + 1 == earlier.top.address
}

spec fn Frame.fits(self, reach: Int, script: Script) -> Bool {
  @address < script.code.size
    and @offset.extent() + script.reaches[@address] <= reach
    and (@round == 0 or (script.code[@address] is :call(call) and @round < call.times))
}

spec fn is_runnable(
  callers: [Frame],
  top: Frame,
  reach: Int,
  script: Script,
  tree: ScopeTree,
) -> Bool {
  claim if result { tree.has(top.node) }
  decreases callers.size

  if not top.fits(reach, script) or not tree.has(top.node) { return false }
  caller = callers.last() else return true
  tree.is_inside(top.node, caller.node)
    and is_runnable(callers[..callers.size - 1], caller, reach, script, tree)
}

proof fn stays_runnable(
  callers: [Frame],
  top: Frame,
  reach: Int,
  script: Script,
  tree: ScopeTree,
  grown: ScopeTree,
) {
  require is_runnable(callers, top, reach, script, tree), grown.extends(tree)

  about is_runnable(callers, top, reach, script, tree),
    is_runnable(callers, top, reach, script, grown)
  claim is_runnable(callers, top, reach, script, grown)

  decreases callers.size

  if callers.last() is some(caller) {
    stays_runnable(callers[..callers.size - 1], caller, reach, script, tree, grown)
  }
}

proof fn runs_in_more_room(
  callers: [Frame],
  top: Frame,
  reach: Int,
  room: Int,
  script: Script,
  tree: ScopeTree,
) {
  require is_runnable(callers, top, reach, script, tree), reach <= room

  about is_runnable(callers, top, reach, script, tree),
    is_runnable(callers, top, room, script, tree)
  claim is_runnable(callers, top, room, script, tree)

  decreases callers.size

  if callers.last() is some(caller) {
    runs_in_more_room(callers[..callers.size - 1], caller, reach, room, script, tree)
  }
}
