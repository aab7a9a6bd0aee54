// What makes a saved frame safe to go on from, and why running another mission doesn't spoil it.

part of call_stack

// Whether all that's left of the mission is in the script, and within `reach` of its origin.
internal spec fn CallStack.can_run(
  self,
  top: Frame,
  reach: Int,
  script: Script,
  tree: ScopeTree,
) -> Bool {
  is_runnable(@frames, top, reach, script, tree)
}

internal spec fn CallStack.can_start_all(self, script: Script, tree: ScopeTree) -> Bool {
  every at, start in @starts.items {
    tree.has(start.node)
      and start.height() <= @permanent_frames
      and script.missions.get(at) is some(mission)
      and every reach: Int {
        if reach >= mission.routine.reach { @can_run(start, reach, script, tree) }
      }
  }
}

// Whether `top` can run to its end without popping a frame that `other` needs.
internal spec fn CallStack.is_above(self, top: Frame, other: Frame) -> Bool {
  other.height() <= @frames.size and skips(@frames, top, @permanent_frames, other.height())
}

// Whether the frames under `top` are as they were.
internal spec fn CallStack.keeps(self, earlier: CallStack, top: Frame) -> Bool {
  @permanent_frames == earlier.permanent_frames
    and begin_alike(earlier.frames, @frames, top.height())
}

spec fn Frame.height(self) -> Int {
  if @caller is some(caller) { Int(caller) + 1 } else { 0 }
}

spec fn begin_alike(a: [Frame], b: [Frame], count: Int) -> Bool {
  count <= a.size and count <= b.size and every i in 0..count { a[i] == b[i] }
}

spec fn Frame.fits(self, reach: Int, script: Script) -> Bool {
  @address < script.code.size
    and @offset.extent() + script.reaches[@address] <= reach
    and (@round == 0 or (script.code[@address] is :call(call) and @round < call.times))
}

spec fn is_runnable(
  frames: [Frame],
  top: Frame,
  reach: Int,
  script: Script,
  tree: ScopeTree,
) -> Bool {
  claim if result { tree.has(top.node) }
  decreases top.height()

  if not top.fits(reach, script) or not tree.has(top.node) { return false }
  if top.height() == 0 { return true }
  caller = frames.get(top.height() - 1) else return false
  caller.height() < top.height()
    and tree.is_inside(top.node, caller.node)
    and is_runnable(frames, caller, reach, script, tree)
}

// Whether none of the frames that `top` will return to is in `low..high`.
spec fn skips(frames: [Frame], top: Frame, low: Int, high: Int) -> Bool {
  decreases top.height()

  if top.height() <= max(low, 0) or high <= low { return true }
  caller = frames.get(top.height() - 1) else return false
  high < top.height() and caller.height() < top.height() and skips(frames, caller, low, high)
}

proof fn stays_runnable(
  a: [Frame],
  b: [Frame],
  top: Frame,
  reach: Int,
  script: Script,
  tree: ScopeTree,
  grown: ScopeTree,
) {
  require is_runnable(a, top, reach, script, tree),
    begin_alike(a, b, top.height()),
    grown.extends(tree)

  about is_runnable(a, top, reach, script, tree), is_runnable(b, top, reach, script, grown)
  claim is_runnable(b, top, reach, script, grown)

  decreases top.height()

  if top.height() > 0 {
    stays_runnable(a, b, a[top.height() - 1], reach, script, tree, grown)
  }
}

proof fn still_skips(a: [Frame], b: [Frame], top: Frame, low: Int, high: Int) {
  require skips(a, top, low, high), begin_alike(a, b, top.height())

  about skips(a, top, low, high), skips(b, top, low, high)
  claim skips(b, top, low, high)

  decreases top.height()

  if top.height() > max(low, 0) and high > low { still_skips(a, b, a[top.height() - 1], low, high) }
}
