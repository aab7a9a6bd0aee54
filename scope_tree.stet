// Every nesting of scopes that a mission has reached, as a tree. There's one node for each nesting,
// so a node's id stands for a whole stack of open scopes, and two stacks compare in one step.

part proofs/scope_tree

import ./commands { Setting, Settings }
import ./script { ScopeId, Script }

internal type NodeId = index of ScopeTree.nodes

// The node at which no scope is open. Its `parent` and `scope` mean nothing.
internal const root = NodeId(0)

// `settings` are all those in force here, so leaving a scope needs no record of what to undo.
internal data Node { parent: NodeId, depth: u32, scope: ScopeId, settings: Settings }

internal type ScopeTree {
  internal readonly nodes: List<Node>,
  children: Map<(NodeId, ScopeId), NodeId>,
  // The scopes that are open at each node, outermost first.
  paths: ProofOnly<List<List<ScopeId>>>,
}
  claim @nodes.size > 0 and @nodes[0].depth == 0
  claim every i in 1..@nodes.size {
    Int(@nodes[i].parent) < i and Int(@nodes[i].depth) == Int(@nodes[@nodes[i].parent].depth) + 1
  }
  claim @paths.size == @nodes.size
  claim every i in 0..@nodes.size { @paths[i].size == @nodes[i].depth and @nodes[i].depth <= i }
  claim every i in 1..@nodes.size {
    @paths[i] == @paths[Int(@nodes[i].parent)] + [@nodes[i].scope]
  }
  // The map has every node but the root, and nothing else.
  claim @children.size == @nodes.size - 1
  claim every i in 1..@nodes.size {
    @children.get((@nodes[i].parent, @nodes[i].scope)) is some(child) and Int(child) == i
  }
  claim every key, child in @children {
    0 < Int(child) < @nodes.size and key == (@nodes[child].parent, @nodes[child].scope)
  }

internal spec fn ScopeTree.has(self, id: NodeId) -> Bool { Int(id) < @nodes.size }

internal spec fn ScopeTree.path(self, id: NodeId) -> [ScopeId] { @paths.get(Int(id)) else [] }

internal spec fn ScopeTree.is_child(self, child: NodeId, parent: NodeId) -> Bool {
  @has(child) and child != root and @nodes[child].parent == parent
}

// Whether the scopes that are open at `inner` begin with all of those at `outer`.
internal spec fn ScopeTree.is_inside(self, inner: NodeId, outer: NodeId) -> Bool {
  @has(inner) and @has(outer) and @path(outer).is_prefix_of(@path(inner))
}

// Whether each node has the script's scopes, and the settings that the script gives them.
internal spec fn ScopeTree.agrees_with(self, script: Script) -> Bool {
  every i in 0..@nodes.size { @nodes[i].settings == script.settings_in(@paths[i]) }
    and every i in 1..@nodes.size { Int(@nodes[i].scope) < script.scopes.size }
}

internal spec fn ScopeTree.extends(self, earlier: ScopeTree) -> Bool {
  earlier.nodes.is_prefix_of(@nodes) and earlier.paths.is_prefix_of(@paths)
}

internal fn ScopeTree.new(defaults: Settings) -> ScopeTree {
  outside = Node { parent: root, depth: 0, scope: ScopeId(0), settings: defaults }
  ScopeTree { nodes: [outside], children: Map(), paths: proof_only([[]]) }
}

internal fn ScopeTree.node(self, id: NodeId) -> Node { @nodes[id] }

// Returns the node that opening `scope` at `parent` leads to. `overrides` are the scope's settings.
internal fn ScopeTree.child(
  edit self,
  parent: NodeId,
  scope: ScopeId,
  overrides: [Setting],
) -> NodeId {
  require Int(parent) < @nodes.size

  claim never panics except [next_id]
  claim @extends(old self) and @has(result) and result != root
  claim @nodes[result].parent == parent and @nodes[result].scope == scope
  claim if (old self).has(result) {
    identical(self, old self)
  } else {
    @nodes.size == old @nodes.size + 1
      and @nodes[result].settings == @nodes[parent].settings.overridden_by(overrides)
  }

  if @children.get((parent, scope)) is some(known) { return known }

  var settings = parent.settings
  for done, setting in overrides {
    invariant settings == @nodes[parent].settings.overridden_by(overrides[..done])

    settings.apply(setting)
  }

  child = NodeId(next_id(@nodes.size))
  prove @nodes[parent].depth < u32.max_value()
  @nodes.push(Node { parent, depth: parent.depth + 1, scope, settings })
  @children[(parent, scope)] = child
  @paths = proof_only(@paths + [@paths[Int(parent)] + [scope]])
  child
}

// The id for a node that's added to a list of `count` nodes.
internal fn next_id(count: Size) -> u32 {
  u32.of(count) else panic("a machine has room for 2^32 nodes")
}

// Returns the deepest node that both `from` and `to` are in, and replaces `descent` with the nodes
// that lead down from it to `to`, innermost first. It visits nothing above that ancestor.
internal fn ScopeTree.shared_ancestor(
  self,
  from: NodeId,
  to: NodeId,
  edit descent: List<NodeId>,
) -> NodeId {
  require Int(from) < @nodes.size, Int(to) < @nodes.size

  claim @climbs_to(from, result) and @climbs_to(to, result)
  claim every shared: NodeId {
    if @climbs_to(from, shared) and @climbs_to(to, shared) { @climbs_to(result, shared) }
  }

  claim @is_climb(to, descent, result)
  claim @is_route(from, @levels_below(result, from), descent, to)

  descent.clear()
  var leaving = from, entering = to
  spec var visits = 0
  while leaving != entering {
    invariant every shared: NodeId {
      if @climbs_to(from, shared) and @climbs_to(to, shared) {
        @climbs_to(leaving, shared) and @climbs_to(entering, shared)
      }
    }

    invariant @is_climb(to, descent, entering)
    invariant visits == @levels_below(leaving, from) + @levels_below(entering, to)
    decreases Int(leaving) + Int(entering)

    proof climbs_on_to_parent(self, from, leaving)
    proof climbs_on_to_parent(self, to, entering)
    spec visits += 1
    if leaving.depth > entering.depth {
      leaving = leaving.parent
    } else {
      descent.push(entering)
      entering = entering.parent
    }
  }

  // The search has visited each scope that differs once, and none that's shared.
  prove visits == @levels_below(leaving, from) + @levels_below(leaving, to)
  proof route_through_ancestor(self, from, to, leaving, descent)
  leaving
}

// Whether following parents from `inner`, if need be, arrives at `outer`. That's how the search
// sees the tree, and `ancestors_are_prefixes` shows that it's the same as `is_inside`.
internal spec fn ScopeTree.climbs_to(self, inner: NodeId, outer: NodeId) -> Bool {
  claim if result { Int(outer) <= Int(inner) < @nodes.size }
  claim if result and inner != outer { @nodes[outer].depth < @nodes[inner].depth }
  decreases Int(inner)

  if Int(inner) >= @nodes.size { return false }
  inner == outer or (inner != root and @climbs_to(@nodes[inner].parent, outer))
}

// Whether following parents from `start` passes through exactly `path`, and then arrives at `end`.
internal spec fn ScopeTree.is_climb(self, start: NodeId, path: [NodeId], end: NodeId) -> Bool {
  (path.first() else end) == start and every i, id in path {
    0 < Int(id) < @nodes.size and @nodes[id].parent == (path.get(i + 1) else end)
  }
}

spec fn ScopeTree.levels_below(self, outer: NodeId, inner: NodeId) -> Int {
  Int(@nodes[inner].depth) - Int(@nodes[outer].depth)
}

// Whether the shortest way between two nodes is to exit `exits` scopes, and then enter `descent`
// from its last node to its first.
internal spec fn ScopeTree.is_route(
  self,
  from: NodeId,
  exits: Int,
  descent: [NodeId],
  to: NodeId,
) -> Bool {
  here = @path(from)
  there = @path(to)
  shared = here.size - exits
  0 <= exits <= here.size
    and there.size == shared + descent.size
    and every i in 0..shared { here[i] == there[i] }
    and (exits == 0 or descent.size == 0 or here[shared] != there[shared])
    and every i, id in descent { @is_inside(to, id) and @path(id).size == there.size - i }
}
