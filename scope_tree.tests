// Returns the node after each scope of the path, outermost first. There are only two scopes, so
// that generated paths often begin alike.
fn ScopeTree.walk(edit self, path: [Bool]) -> List<NodeId> {
  var nodes: List<NodeId> = [root]
  for at, is_second in path { nodes.push(@child(nodes[at], ScopeId(Int(is_second)), [])) }
  nodes
}

test "the shared ancestor ends the longest common prefix" (first: List<Bool>, second: List<Bool>) {
  var common = 0
  while common < min(first.size, second.size) and first[common] == second[common] { common += 1 }

  var tree = ScopeTree.new(Settings {}), descent: List<NodeId> = [root]
  from = tree.walk(first)
  to = tree.walk(second)
  ancestor = tree.shared_ancestor(from[first.size], to[second.size], edit descent)
  expect ancestor == from[common] and ancestor == to[common]
  expect descent == to[common + 1..].reversed()
}

test "a scope overrides its own settings, and inherits the rest" {
  var tree = ScopeTree.new(Settings { speed: 7 })
  outer = tree.child(root, ScopeId(0), [:height(40), :zoom(2)])
  inner = tree.child(outer, ScopeId(1), [:height(9), :height(5)])
  expect tree.node(inner).settings == Settings { height: 5, speed: 7, zoom: 2 }
  expect tree.node(outer).settings == Settings { height: 40, speed: 7, zoom: 2 }
}
