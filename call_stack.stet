// Runs a mission's instructions, and keeps the stacks of all the missions that have begun.
//
// A frame links to its caller's, so the top frame is a whole continuation, and saving a stack of
// any depth means keeping that one frame.

part proofs/call_stack

import ./commands { Action, Point }
import ./scope_tree { NodeId, ScopeTree, next_id, root }
import ./script { Call, MissionId, Script, max_reach }

type FrameId = index of CallStack.frames

internal type Frame {
  // The scopes that the mission has open.
  internal readonly node: NodeId = root,
  address: u32,
  // How often the call at `address` has been made, if it repeats.
  round: u32 = 0,
  // From the mission's origin to the routine's.
  offset: Point = Point {},
  caller: FrameId? = none,
}

// One list holds every mission's frames, because an interruption always ends before the mission
// that it interrupted goes on. The frames under each mission's start come first, and are never
// popped.
internal type CallStack {
  frames: List<Frame> = [],
  permanent_frames: Size = 0,
  internal readonly starts: SideTable<MissionId, Frame> = SideTable.new(),
}
  claim @permanent_frames <= @frames.size

// Makes the calls and opens the scopes that each mission begins with, once and ahead of time, so
// that starting a mission needn't pass through the scopes that it shares with another.
internal fn CallStack.new(script: Script, edit tree: ScopeTree) -> CallStack {
  proved require tree.agrees_with(script)

  claim tree.agrees_with(script) and result.can_start_all(script, tree)
  claim result.starts.items.size == script.missions.size

  var stack = CallStack {}
  for done, mission in script.missions {
    invariant stack.starts.items.size == done and stack.can_start_all(script, tree)

    var top = Frame { address: mission.routine.address }
    while script.code[top.address] is :open(_) | :call(_) {
      _ = stack.step(edit top, Point {}, script, edit tree)
    }

    stack.starts.push(top)
    stack.permanent_frames = stack.frames.size
  }

  stack
}

internal fn CallStack.start_of(self, mission: MissionId) -> Frame { @starts[mission] }

// A finished mission still has its last scopes open, since the next mission may share them.
internal fn Frame.is_finished(self, script: Script) -> Bool {
  @caller is none and script.code[@address] is :end
}

// Runs one instruction of an unfinished mission, and returns its action if it has one.
internal fn CallStack.step(
  edit self,
  edit top: Frame,
  origin: Point,
  script: Script,
  edit tree: ScopeTree,
) -> Action? {
  proved require tree.agrees_with(script)
  proved require @can_run(top, max_reach - origin.extent(), script, tree)
  proved require not top.is_finished(script)

  claim never panics except [next_id]
  claim tree.agrees_with(script) and tree.extends(old tree)
  claim every reach: Int {
    if (old self).can_run(old top, reach, script, old tree) { @can_run(top, reach, script, tree) }
  }

  // The mission opens one scope, or stays where it is, or returns out of some.
  claim tree.is_child(top.node, old top.node) or tree.is_inside(old top.node, top.node)
  claim if result is some(action) { top.node == old top.node and action.is_neutral() }

  // It leaves alone the frames that missions start with, and those of the missions under it.
  claim if (old self).can_start_all(script, old tree) { @can_start_all(script, tree) }
  claim every other: Frame {
    if (old self).is_above(old top, other) { @is_above(top, other) and @keeps(old self, other) }
  }

  prove top.fits(max_reach - origin.extent(), script)
  prove script.is_safe(script.code[top.address], script.reaches[top.address])
  match script.code[top.address] {
    :act(action) => {
      top.address += 1
      return action.moved_by(origin.plus(top.offset))
    }
    :open(scope) => {
      top.address += 1
      top.node = tree.child(top.node, scope, script.scopes[scope].settings)
    }
    :call(call) => @call(edit top, call, script)
    :end => {
      caller = top.caller else panic("a finished mission isn't run")
      top = @frames[caller]
      if Int(caller) >= @permanent_frames { @frames.truncate(Int(caller)) }
    }
  }

  none
}

fn CallStack.call(edit self, edit top: Frame, call: Call, script: Script) {
  round = top.round
  if round + 1 < call.times {
    top.round += 1
  } else {
    top.round = 0
    top.address += 1
  }

  // A routine's last call pushes no frame. This is more than a saving: with no frame to return to,
  // a mission finishes without closing its last scopes.
  if script.code[top.address] is not :end {
    caller = FrameId(next_id(@frames.size))
    @frames.push(top)
    top.caller = caller
  }

  top.address = call.address
  top.round = 0
  top.offset = top.offset.plus(call.shift.times(round))
}
