// Decides which ISSNs are formats of one title. A publisher may keep one online ISSN through a
// change of title, so a link between formats isn't followed if it would undo such a change.
import graph { UnionFind }

// Each set's root has the successors of all its members.
type Grouping { sets: UnionFind, successors: List<List<Size>> }

// Returns the roots of the sets that title changes lead to from this one.
fn Grouping.later(edit self, root: Size) -> Set<Size> {
  var found = Set<Size>(), waiting: List<Size> = [root]
  while waiting.pop() is some(earlier) {
    for successor in @successors[earlier] {
      next = @sets.find(successor)
      if not found.has(next) { waiting.push(next) }
      found.add(next)
    }
  }

  found
}

fn Grouping.join(edit self, first: Size, second: Size) {
  (a, b) = (@sets.find(first), @sets.find(second))
  if a == b or @later(a).has(b) or @later(b).has(a) { return }
  _ = @sets.union(a, b)
  root = @sets.find(a)
  @successors[root] = @successors[a] + @successors[b]
}

// Returns a label for each number below `count`, which those of one title share. `changes` has
// pairs of an earlier and a later number, and `links` has pairs that are said to be one title.
pub fn title_labels(count: Size, changes: [(Size, Size)], links: [(Size, Size)]) -> List<Size> {
  var grouping = Grouping { sets: UnionFind(), successors: List.filled(count, List<Size>()) }
  for (earlier, later) in changes { grouping.successors[earlier].push(later) }

  // A shared format goes to the latest title, since an online archive reaches back from there.
  later_counts = List.filled_by(count, number => grouping.later(number).size)
  for (a, b) in links.sorted_by(link => later_counts[link.0] + later_counts[link.1]) {
    grouping.join(a, b)
  }

  grouping.sets.labels(count)
}
