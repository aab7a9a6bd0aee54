// Lemmas that tie the tree's parent links to the scopes that are open at each node.

part of scope_tree

proof fn climbs_on_to_parent(tree: ScopeTree, inner: NodeId, outer: NodeId) {
  require tree.climbs_to(inner, outer)
  claim outer == root or tree.climbs_to(inner, tree.nodes[outer].parent)
  decreases Int(inner)

  if inner != outer { climbs_on_to_parent(tree, tree.nodes[inner].parent, outer) }
}

// There's one node for each nesting, which is what lets two missions share their scopes.
internal proof fn one_node_for_each_path(tree: ScopeTree, a: NodeId, b: NodeId) {
  require tree.has(a), tree.has(b), tree.path(a) == tree.path(b)
  claim a == b
  decreases Int(a)

  if a != root and b != root {
    one_node_for_each_path(tree, tree.nodes[a].parent, tree.nodes[b].parent)
  }
}

internal proof fn ancestors_are_prefixes(tree: ScopeTree, inner: NodeId, outer: NodeId) {
  require tree.has(inner), tree.has(outer)
  claim tree.climbs_to(inner, outer) == tree.path(outer).is_prefix_of(tree.path(inner))
  decreases Int(inner)

  if tree.path(inner) == tree.path(outer) {
    one_node_for_each_path(tree, inner, outer)
  } else if inner != root {
    ancestors_are_prefixes(tree, tree.nodes[inner].parent, outer)
  }
}

proof fn climb_is_inside(tree: ScopeTree, start: NodeId, path: [NodeId], end: NodeId, at: Int) {
  require tree.has(start), tree.is_climb(start, path, end), 0 <= at <= path.size

  spec id = path.get(at) else end
  claim tree.is_inside(start, id) and tree.path(id).size == tree.path(start).size - at

  decreases at

  if at > 0 { climb_is_inside(tree, start, path, end, at - 1) }
}

// The ancestor of `id` that has its first `depth` scopes.
spec fn ScopeTree.ancestor_at(self, id: NodeId, depth: Int) -> NodeId {
  require @has(id), 0 <= depth <= @path(id).size
  claim @is_inside(id, result) and @path(result).size == depth
  decreases Int(id)

  if @path(id).size == depth { id } else { @ancestor_at(@nodes[id].parent, depth) }
}

proof fn route_through_ancestor(
  tree: ScopeTree,
  from: NodeId,
  to: NodeId,
  ancestor: NodeId,
  descent: [NodeId],
) {
  require tree.climbs_to(from, ancestor), tree.climbs_to(to, ancestor)
  require tree.is_climb(to, descent, ancestor)
  require every shared: NodeId {
    if tree.climbs_to(from, shared) and tree.climbs_to(to, shared) {
      tree.climbs_to(ancestor, shared)
    }
  }

  claim tree.is_route(from, tree.levels_below(ancestor, from), descent, to)

  ancestors_are_prefixes(tree, from, ancestor)
  climb_is_inside(tree, to, descent, ancestor, descent.size)
  prove every i, id in descent {
    tree.is_inside(to, id) and tree.path(id).size == tree.path(to).size - i
  } by {
    climb_is_inside(tree, to, descent, ancestor, i)
  }

  if tree.levels_below(ancestor, from) > 0 {
    deeper = tree.ancestor_at(from, tree.path(ancestor).size + 1)
    ancestors_are_prefixes(tree, from, deeper)
    prove not tree.is_inside(to, deeper)
  }
}

internal proof fn one_deeper_is_child(tree: ScopeTree, inner: NodeId, outer: NodeId) {
  require tree.is_inside(inner, outer), tree.path(inner).size == tree.path(outer).size + 1
  claim tree.is_child(inner, outer)

  one_node_for_each_path(tree, tree.nodes[inner].parent, outer)
}

internal proof fn parent_is_inside(tree: ScopeTree, inner: NodeId, outer: NodeId) {
  require tree.is_inside(inner, outer), inner != outer
  claim inner != root and tree.is_inside(tree.nodes[inner].parent, outer)

  ancestors_are_prefixes(tree, inner, outer)
}
