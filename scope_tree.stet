// Every nesting of scopes that a mission has reached, as a tree. There's one node for each nesting,
// so a node's id stands for a whole stack of open scopes, and two stacks compare in one step.

import ./commands { Setting, Settings }
import ./script { ScopeId }

internal type NodeId = index of ScopeTree.nodes

// The node at which no scope is open. Its `parent` and `scope` mean nothing.
internal const root = NodeId(0)

// `settings` are all those in force here, so leaving a scope needs no record of what to undo.
internal data Node { parent: NodeId, depth: u32, scope: ScopeId, settings: Settings }

internal type ScopeTree { nodes: List<Node>, children: Map<(NodeId, ScopeId), NodeId> }

internal fn ScopeTree.new(defaults: Settings) -> ScopeTree {
  outside = Node { parent: root, depth: 0, scope: ScopeId(0), settings: defaults }
  ScopeTree { nodes: [outside], children: Map() }
}

internal fn ScopeTree.node(self, id: NodeId) -> Node { @nodes[id] }

// Returns the node that opening `scope` at `parent` leads to. `overrides` are the scope's settings.
internal fn ScopeTree.child(
  edit self,
  parent: NodeId,
  scope: ScopeId,
  overrides: [Setting],
) -> NodeId {
  if @children.get((parent, scope)) is some(known) { return known }

  var settings = parent.settings
  for setting in overrides { settings.apply(setting) }
  child = NodeId(@nodes.size)
  @nodes.push(Node { parent, depth: parent.depth + 1, scope, settings })
  @children[(parent, scope)] = child
  child
}

// Returns the deepest node that both `from` and `to` are in, and replaces `descent` with the nodes
// that lead down from it to `to`, innermost first. It visits nothing above that ancestor.
internal fn ScopeTree.shared_ancestor(
  self,
  from: NodeId,
  to: NodeId,
  edit descent: List<NodeId>,
) -> NodeId {
  descent.clear()
  var leaving = from, entering = to
  while leaving != entering {
    if leaving.depth > entering.depth {
      leaving = leaving.parent
    } else {
      descent.push(entering)
      entering = entering.parent
    }
  }

  leaving
}
