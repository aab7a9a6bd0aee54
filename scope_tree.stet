// Every nesting of scopes that a mission has reached, as a tree. There's one node for each nesting,
// so a node's id stands for a whole stack of open scopes, and two stacks compare in one step.

import ./commands { Setting, Settings }
import ./script { ScopeId }

internal type NodeId = index of ScopeTree.nodes

// The node at which no scope is open. Its `parent` and `scope` mean nothing.
internal const root = NodeId(0)

// `settings` are all those in force here, so leaving a scope needs no record of what to undo.
internal data Node { parent: NodeId, depth: u32, scope: ScopeId, settings: Settings }

internal type ScopeTree { nodes: List<Node>, children: Map<(NodeId, ScopeId), NodeId> }
  claim @nodes.size > 0 and @nodes[0].depth == 0
  claim every i in 1..@nodes.size {
    Int(@nodes[i].parent) < i and Int(@nodes[i].depth) == Int(@nodes[@nodes[i].parent].depth) + 1
  }

internal fn ScopeTree.new(defaults: Settings) -> ScopeTree {
  outside = Node { parent: root, depth: 0, scope: ScopeId(0), settings: defaults }
  ScopeTree { nodes: [outside], children: Map() }
}

internal fn ScopeTree.node(self, id: NodeId) -> Node { @nodes[id] }

// Returns the node that opening `scope` at `parent` leads to. `overrides` are the scope's settings.
internal fn ScopeTree.child(
  edit self,
  parent: NodeId,
  scope: ScopeId,
  overrides: [Setting],
) -> NodeId {
  if @children.get((parent, scope)) is some(known) { return known }

  var settings = parent.settings
  for setting in overrides { settings.apply(setting) }
  child = NodeId(@nodes.size)
  @nodes.push(Node { parent, depth: parent.depth + 1, scope, settings })
  @children[(parent, scope)] = child
  child
}

// Returns the deepest node that both `from` and `to` are in, and replaces `descent` with the nodes
// that lead down from it to `to`, innermost first. It visits nothing above that ancestor.
internal fn ScopeTree.shared_ancestor(
  self,
  from: NodeId,
  to: NodeId,
  edit descent: List<NodeId>,
) -> NodeId {
  require Int(from) < @nodes.size, Int(to) < @nodes.size

  claim @is_within(from, result) and @is_within(to, result)
  claim every shared: NodeId {
    if @is_within(from, shared) and @is_within(to, shared) { @is_within(result, shared) }
  }

  claim @is_climb(to, descent, result)

  descent.clear()
  var leaving = from, entering = to
  spec var visits = 0
  while leaving != entering {
    invariant every shared: NodeId {
      if @is_within(from, shared) and @is_within(to, shared) {
        @is_within(leaving, shared) and @is_within(entering, shared)
      }
    }

    invariant @is_climb(to, descent, entering)
    invariant visits == @levels_below(leaving, from) + @levels_below(entering, to)
    decreases Int(leaving) + Int(entering)

    proof within_parent(self, from, leaving)
    proof within_parent(self, to, entering)
    spec visits += 1
    if leaving.depth > entering.depth {
      leaving = leaving.parent
    } else {
      descent.push(entering)
      entering = entering.parent
    }
  }

  // The search has visited each scope that differs once, and none that's shared.
  prove visits == @levels_below(leaving, from) + @levels_below(leaving, to)
  leaving
}

// Whether `outer` is `inner` or one of its ancestors.
spec fn ScopeTree.is_within(self, inner: NodeId, outer: NodeId) -> Bool {
  claim if result { Int(outer) <= Int(inner) < @nodes.size }
  claim if result and inner != outer { @nodes[outer].depth < @nodes[inner].depth }
  decreases Int(inner)

  if Int(inner) >= @nodes.size { return false }
  inner == outer or (inner != root and @is_within(@nodes[inner].parent, outer))
}

proof fn within_parent(tree: ScopeTree, inner: NodeId, outer: NodeId) {
  require tree.is_within(inner, outer)
  claim outer == root or tree.is_within(inner, tree.nodes[outer].parent)
  decreases Int(inner)

  if inner != outer { within_parent(tree, tree.nodes[inner].parent, outer) }
}

// Whether following parents from `start` passes through exactly `path`, and then arrives at `end`.
spec fn ScopeTree.is_climb(self, start: NodeId, path: [NodeId], end: NodeId) -> Bool {
  (path.first() else end) == start and every i, id in path {
    0 < Int(id) < @nodes.size and @nodes[id].parent == (path.get(i + 1) else end)
  }
}

spec fn ScopeTree.levels_below(self, outer: NodeId, inner: NodeId) -> Int {
  Int(@nodes[inner].depth) - Int(@nodes[outer].depth)
}
