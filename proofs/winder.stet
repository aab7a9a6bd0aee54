// The terms in which claims describe a Winder's state.

part of winder

// Whether the counts are those of the open scopes, and so are the settings between two crossings.
internal spec fn Winder.agrees_with(self, script: Script, tree: ScopeTree) -> Bool {
  if not tree.has(@node) or @open_counts.items.size != script.scopes.size { return false }
  node = tree.nodes[@node]
  counted = tree.path(if @is_crossing() { node.parent } else { @node })
  (if @is_crossing() { @node != root } else { @settings == node.settings })
    and every scope: ScopeId {
      if Int(scope) < script.scopes.size { @open_counts[scope] == counted.count_of(scope) }
    }
}

// Whether the innermost scope is counted as open, so that an exit can take it off the count.
spec fn Winder.counts_innermost(self, tree: ScopeTree) -> Bool {
  tree.has(@node) and @open_counts.get(tree.nodes[@node].scope) is some(count) and count > 0
}

// Whether the events so far could have left an observer like this.
internal spec fn Winder.has_told(
  self,
  observer: Observer,
  script: Script,
  tree: ScopeTree,
) -> Bool {
  node = tree.nodes.get(Int(@node)) else return false
  routine = @routine(script, tree)
  sent = if @is_crossing() { @actions_sent } else { 0 }
  observer.settings == @settings
    and observer.open == tree.path(if @crossing is :entering { node.parent } else { @node })
    and sent <= routine.size
    and observer.has_sent(routine[..sent], tree.path(@node), script)
    and (@crossing is not :exiting or sent == routine.size or @settings == node.settings)
}

// The routine that's under way, if any.
spec fn Winder.routine(self, script: Script, tree: ScopeTree) -> [Action] {
  node = tree.nodes.get(Int(@node)) else return []
  scope = script.scopes.get(Int(node.scope)) else return []
  if tree.path(node.parent).has(node.scope) { return [] }
  match @crossing {
    :settled => []
    :entering => scope.entry
    :exiting => scope.exit
  }
}

// Where the drone will be once any entry or exit that's under way has ended.
internal spec fn Winder.target(self, tree: ScopeTree) -> NodeId {
  if @crossing is :exiting and tree.has(@node) { tree.nodes[@node].parent } else { @node }
}

// Whether any entry or exit that's under way is one that the way to `destination` needs.
internal spec fn Winder.heads_for(self, destination: NodeId, tree: ScopeTree) -> Bool {
  not @is_crossing() or (@crossing is :entering) == tree.is_inside(destination, @node)
}
