// What makes a saved stack safe to go on from, and why running another mission doesn't spoil it.

part of call_stack

// Whether all that's left of the mission is in the script, and within `reach` of its origin.
internal spec fn CallStack.can_run(
  self,
  start: CallStack,
  reach: Int,
  script: Script,
  tree: ScopeTree,
) -> Bool {
  @inherited <= start.callers.size
    and is_runnable(start.callers[..@inherited] + @callers, @top, reach, script, tree)
}

internal spec fn can_start_all(starts: [CallStack], script: Script, tree: ScopeTree) -> Bool {
  every at, start in starts {
    tree.has(start.top.node) and script.missions.get(at) is some(mission) and every reach: Int {
      if reach >= mission.routine.reach {
        is_runnable(start.callers, start.top, reach, script, tree)
      }
    }
  }
}

// One of a mission's own actions as the script has it, how far the repeats around it move it, and
// the scopes that it's in.
internal spec data ActionStep { scripted: Action, offset: Point, scopes: List<ScopeId> }

// Whether `action` is this step, measured from `origin`.
internal spec fn ActionStep.is_sent_as(self, action: Action, origin: Total) -> Bool {
  action.is_moved_from(@scripted, origin.plus(@offset))
}

// The next instruction, if it's an action.
internal spec fn CallStack.next_step(self, script: Script, tree: ScopeTree) -> ActionStep? {
  @top.step_at(@top.address, script, tree)
}

// The instruction before that, if it's an action that can be run again.
internal spec fn CallStack.last_step(self, script: Script, tree: ScopeTree) -> ActionStep? {
  if @top.round == 0 { @top.step_at(Int(@top.address) - 1, script, tree) } else { none }
}

spec fn Frame.step_at(self, address: Int, script: Script, tree: ScopeTree) -> ActionStep? {
  some(:act(scripted)) = script.code.get(address) else return none
  ActionStep { scripted, offset: @offset, scopes: tree.path(@node) }
}

// Whether this is `earlier`, one instruction further back.
internal spec fn CallStack.is_one_before(self, earlier: CallStack) -> Bool {
  self == CallStack { ..earlier, top: Frame { ..earlier.top, address: @top.address } }
    and @top.address + 1 == earlier.top.address
}

spec fn Frame.fits(self, reach: Int, script: Script) -> Bool {
  @address < script.code.size
    and @offset.extent() + script.reaches[@address] <= reach
    and (@round == 0 or (script.code[@address] is :call(call) and @round < call.times))
}

spec fn is_runnable(
  callers: [Frame],
  top: Frame,
  reach: Int,
  script: Script,
  tree: ScopeTree,
) -> Bool {
  claim if result { tree.has(top.node) }
  decreases callers.size

  if not top.fits(reach, script) or not tree.has(top.node) { return false }
  caller = callers.last() else return true
  tree.is_inside(top.node, caller.node)
    and is_runnable(callers[..callers.size - 1], caller, reach, script, tree)
}

proof fn stays_runnable(
  callers: [Frame],
  top: Frame,
  reach: Int,
  script: Script,
  tree: ScopeTree,
  grown: ScopeTree,
) {
  require is_runnable(callers, top, reach, script, tree), grown.extends(tree)

  about is_runnable(callers, top, reach, script, tree),
    is_runnable(callers, top, reach, script, grown)
  claim is_runnable(callers, top, reach, script, grown)

  decreases callers.size

  if callers.last() is some(caller) {
    stays_runnable(callers[..callers.size - 1], caller, reach, script, tree, grown)
  }
}

proof fn runs_in_more_room(
  callers: [Frame],
  top: Frame,
  reach: Int,
  room: Int,
  script: Script,
  tree: ScopeTree,
) {
  require is_runnable(callers, top, reach, script, tree), reach <= room

  about is_runnable(callers, top, reach, script, tree),
    is_runnable(callers, top, room, script, tree)
  claim is_runnable(callers, top, room, script, tree)

  decreases callers.size

  if callers.last() is some(caller) {
    runs_in_more_room(callers[..callers.size - 1], caller, reach, room, script, tree)
  }
}
