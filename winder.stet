// Tracks the scopes that the drone is in, and takes it into or out of one at a time.

part proofs/winder

import ./commands { Action, Settings }
import ./events { Event }
import ./observer { Observer }
import ./scope_tree { NodeId, ScopeTree, parent_is_inside, root }
import ./script { ScopeId, Script }

// The entry or exit that's under way. It's always that of the innermost scope.
type Crossing = settled | entering | exiting

internal type Winder {
  internal readonly node: NodeId = root,
  // What the drone has been told so far.
  internal readonly settings: Settings,
  crossing: Crossing = :settled,
  actions_sent: Size = 0,
  // How often each scope is open, leaving out the one that's being crossed.
  open_counts: SideTable<ScopeId, u32>,
}

internal fn Winder.new(script: Script) -> Winder {
  Winder { settings: script.defaults, open_counts: SideTable.filled(script.scopes, 0) }
}

internal fn Winder.is_crossing(self) -> Bool { @crossing is not :settled }

internal fn Winder.begin_entry(edit self, child: NodeId) {
  require not @is_crossing()

  @node = child
  @crossing = :entering
  @actions_sent = 0
}

internal fn Winder.begin_exit(edit self, tree: ScopeTree) {
  require not @is_crossing(), @node != root
  proved require @counts_innermost(tree)

  claim never panics

  @open_counts[tree.node(@node).scope] -= 1
  @crossing = :exiting
  @actions_sent = 0
}

// Begins to enter `node` if it's one scope deeper, or else to exit the innermost scope toward it.
internal fn Winder.begin_toward(edit self, node: NodeId, tree: ScopeTree) {
  proved require node != @node, tree.is_child(node, @node) or tree.is_inside(@node, node)
  proved require @node == root or @counts_innermost(tree)

  if tree.node(node).depth > tree.node(@node).depth {
    @begin_entry(node)
  } else {
    proof parent_is_inside(tree, @node, node)
    @begin_exit(tree)
  }
}

// Returns the next event of the entry or exit that's under way, or none if there isn't one.
internal fn Winder.next(edit self, script: Script, tree: ScopeTree) -> Event? {
  proved require tree.agrees_with(script), @agrees_with(script, tree)

  claim never panics
  claim @agrees_with(script, tree) and @target(tree) == (old self).target(tree)
  claim if (old self).is_crossing() and not @is_crossing() {
    @settings == tree.node(@node).settings
  }

  // An entry or exit only ends with the news of it.
  claim match result {
    none => not (old self).is_crossing()
    some(:command(_)) => @crossing == old @crossing and @node == old @node
    some(:entered(_) | :nested(_)) => old @crossing is :entering and not @is_crossing()
    some(:exited(_) | :unnested(_)) => old @crossing is :exiting and not @is_crossing()
    else => false
  }

  claim every observer: Observer {
    if (old self).is_crossing() and (old self).has_told(observer, script, tree) {
      observer.allows_of_scopes(result, script) and @has_told(observer.after(result), script, tree)
    }
  }

  match @crossing {
    :settled => none
    :entering => @continue_entry(script, tree)
    :exiting => @continue_exit(script, tree)
  }
}

fn Winder.continue_entry(edit self, script: Script, tree: ScopeTree) -> Event {
  node = tree.node(@node)
  if @adjust_toward(node.settings) is some(event) { return event }

  is_outermost = @open_counts[node.scope] == 0
  if is_outermost and script.scopes[node.scope].entry.get(@actions_sent) is some(action) {
    @actions_sent += 1
    return :command(:act(action))
  }

  @open_counts[node.scope] += 1
  @crossing = :settled
  if is_outermost { :entered(node.scope) } else { :nested(node.scope) }
}

fn Winder.continue_exit(edit self, script: Script, tree: ScopeTree) -> Event {
  node = tree.node(@node)
  is_outermost = @open_counts[node.scope] == 0
  if is_outermost and script.scopes[node.scope].exit.get(@actions_sent) is some(action) {
    @actions_sent += 1
    return :command(:act(action))
  }

  if @adjust_toward(tree.node(node.parent).settings) is some(event) { return event }

  @node = node.parent
  @crossing = :settled
  if is_outermost { :exited(node.scope) } else { :unnested(node.scope) }
}

fn Winder.adjust_toward(edit self, wanted: Settings) -> Event? {
  setting = try @settings.next_change(wanted)
  @settings.apply(setting)
  :command(:set(setting))
}
