// Runs a mission's instructions.
//
// Each run has a stack of its own, so runs can go on in any order, and saving a stack of any depth
// is one move. The calls that a mission begins with are made once, in a stack that's called its
// start, and its runs read those frames from there.

part proofs/call_stack

import ./commands { Action, Point, Total }
import ./scope_tree { NodeId, ScopeTree, next_id, root }
import ./script { Call, MissionId, Script, ScopeId, max_reach }

internal type Frame {
  // The scopes that the mission has open.
  internal readonly node: NodeId = root,
  address: u32,
  // How often the call at `address` has been made, if it repeats.
  round: u32 = 0,
  // From the mission's origin to the routine's.
  offset: Point = Point {},
}

internal type CallStack {
  internal readonly top: Frame,
  // Outermost first.
  callers: List<Frame> = [],
  // How many of the start's callers are still under those.
  inherited: Size = 0,
}

// Makes the calls and opens the scopes that each mission begins with, once and ahead of time, so
// that starting a mission needn't pass through the scopes that it shares with another.
internal fn starts_of(script: Script, edit tree: ScopeTree) -> SideTable<MissionId, CallStack> {
  proved require tree.agrees_with(script)

  claim tree.agrees_with(script) and can_start_all(result.items, script, tree)
  claim result.items.size == script.missions.size

  var starts = SideTable<MissionId, CallStack>.new()
  for done, mission in script.missions {
    invariant starts.items.size == done and can_start_all(starts.items, script, tree)

    empty = CallStack { top: Frame { address: mission.routine.address } }
    var start = empty.new_run()
    while script.code[start.top.address] is :open(_) | :call(_) {
      _ = start.step(empty, Point {}, script, edit tree)
    }

    starts.push(start)
  }

  starts
}

// The stack for a new run from this start.
internal fn CallStack.new_run(self) -> CallStack {
  CallStack { top: @top, inherited: @callers.size }
}

// A finished mission still has its last scopes open, since the next mission may share them.
internal fn CallStack.is_finished(self, script: Script) -> Bool {
  @callers.is_empty() and @inherited == 0 and script.code[@top.address] is :end
}

// Runs instructions until one is an action, and returns that. It returns none once the mission has
// finished, or its scopes are no longer those at `here`.
internal fn CallStack.act_in(
  edit self,
  here: NodeId,
  start: CallStack,
  origin: Point,
  script: Script,
  edit tree: ScopeTree,
) -> Action? {
  proved require tree.agrees_with(script), tree.is_inside(here, @top.node)
  proved require @can_run(start, max_reach - origin.extent(), script, tree)

  claim never panics except [next_id]
  claim tree.agrees_with(script) and tree.extends(old tree)
  claim every reach: Int {
    if (old self).can_run(start, reach, script, old tree) { @can_run(start, reach, script, tree) }
  }

  claim tree.is_child(@top.node, here) or tree.is_inside(here, @top.node)
  claim if result is some(action) {
    @top.node == here
      and action.is_neutral()
      and @last_step(script, tree) is some(step)
      and step.is_sent_as(action, origin.total())
  } else {
    @top.node != here or @is_finished(script)
  }

  claim if old @top.node != here or (old self).is_finished(script) {
    result is none and self == old self
  } else if (old self).next_step(script, old tree) is not none {
    result is not none and (old self).is_one_before(self)
  }

  while @top.node == here and not @is_finished(script) {
    if @step(start, origin, script, edit tree) is some(action) { return action }
  }

  none
}

// Runs one instruction of an unfinished mission, and returns its action if it has one.
internal fn CallStack.step(
  edit self,
  start: CallStack,
  origin: Point,
  script: Script,
  edit tree: ScopeTree,
) -> Action? {
  proved require tree.agrees_with(script)
  proved require @can_run(start, max_reach - origin.extent(), script, tree)
  proved require not @is_finished(script)

  claim never panics except [next_id]
  claim tree.agrees_with(script) and tree.extends(old tree)
  claim every reach: Int {
    if (old self).can_run(start, reach, script, old tree) { @can_run(start, reach, script, tree) }
  }

  // The mission opens one scope, or stays where it is, or returns out of some.
  claim tree.is_child(@top.node, old @top.node) or tree.is_inside(old @top.node, @top.node)
  claim if result is some(action) { @top.node == old @top.node and action.is_neutral() }
  claim if result is some(action) {
    @last_step(script, tree) is some(step) and step.is_sent_as(action, origin.total())
  }

  claim if (old self).next_step(script, old tree) is not none {
    result is not none and (old self).is_one_before(self)
  }

  prove @top.fits(max_reach - origin.extent(), script)
  prove script.is_safe(script.code[@top.address], script.reaches[@top.address])
  match script.code[@top.address] {
    :act(action) => {
      @top.address += 1
      return action.moved_by(origin.plus(@top.offset))
    }
    :open(scope) => {
      @top.address += 1
      @top.node = tree.child(@top.node, scope, script.scopes[scope].settings)
    }
    :call(call) => @call(call, script)
    :end => @return_to_caller(start)
  }

  none
}

// Undoes the latest step, which has to have returned an action. Such a step only moves the address.
internal fn CallStack.take_back_action(edit self) { @top.address -= 1 }

fn CallStack.call(edit self, call: Call, script: Script) {
  round = @top.round
  if round + 1 < call.times {
    @top.round += 1
  } else {
    @top.round = 0
    @top.address += 1
  }

  // A routine's last call pushes no frame. This is more than a saving: with no frame to return to,
  // a mission finishes without closing its last scopes.
  if script.code[@top.address] is not :end { @callers.push(@top) }

  @top.address = call.address
  @top.round = 0
  @top.offset = @top.offset.plus(call.stride.times(round))
}

fn CallStack.return_to_caller(edit self, start: CallStack) {
  if @callers.pop() is some(caller) {
    @top = caller
  } else {
    @inherited -= 1
    @top = start.callers[@inherited]
  }
}
