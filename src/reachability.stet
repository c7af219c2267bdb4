// Follows links from one numbered node to another, as from a title to those that continue it.
import graph { Graph }

spec fn is_path(path: [Int], edges: [(Int, Int)]) -> Bool {
  path.size > 0 and every at in 1..path.size { edges.has((path[at - 1], path[at])) }
}

pub spec fn leads_to(edges: [(Int, Int)], from: Int, to: Int) -> Bool {
  opaque
  from == to or any path: List<Int> {
    is_path(path, edges) and path[0] == from and path[path.size - 1] == to
  }
}

pub fn graph_of(node_count: Size, edges: [(Int, Int)]) -> Graph {
  Graph.from_edges(node_count, edges) else panic("edges only join nodes that exist")
}

spec fn is_closed(nodes: [u32], edges: [(Int, Int)]) -> Bool {
  every edge in edges {
    if nodes.any(node => node == edge.0) { nodes.any(node => node == edge.1) }
  }
}

proof fn path_stays_inside(nodes: [u32], edges: [(Int, Int)], path: [Int], at: Int) {
  require is_closed(nodes, edges), is_path(path, edges), 0 <= at < path.size
  require nodes.any(node => node == path[0])
  claim nodes.any(node => node == path[at])

  if at > 0 { path_stays_inside(nodes, edges, path, at - 1) }
}

pub proof fn paths_reverse(edges: [(Int, Int)], backwards: [(Int, Int)]) {
  require every edge in edges { backwards.has((edge.1, edge.0)) }
  claim every from: Int {
    every to: Int {
      if leads_to(edges, from, to) { leads_to(backwards, to, from) }
    }
  }

  prove every path: List<Int> {
    if is_path(path, edges) { leads_to(backwards, path[path.size - 1], path[0]) }
  } by {
    prove is_path(path.reversed(), backwards)
  }
}

pub fn reachable(node_count: Size, edges: [(Int, Int)], start: Size) -> List<u32> {
  claim every end: Int {
    if leads_to(edges, start, end) { result.any(node => node == end) }
  }

  links = graph_of(node_count, edges)
  nodes = links.reachable([start])  // allow(slow-guard): it checks a list of one node.

  // No edge leads out of these nodes, so no path from the start does.
  prove is_closed(nodes, edges)
  prove every path: List<Int> {
    if is_path(path, edges) and path[0] == start { nodes.any(node => node == path[path.size - 1]) }
  } by {
    path_stays_inside(nodes, edges, path, path.size - 1)
  }

  nodes
}
