// Decides which ISSNs are formats of one title. A publisher may keep one online ISSN through a
// change of title or a merger, so a link between formats isn't followed if it would undo one.
import graph { UnionFind }

// What the records say of pairs of numbers. A change has an earlier number and a later one.
pub data Relations {
  links: List<(Size, Size)> = [],  // These are said to be one title.
  plain_changes: List<(Size, Size)> = [],
  other_changes: List<(Size, Size)> = [],  // These are mergers, splits and absorptions.
  siblings: List<(Size, Size)> = [],       // One record has both on the same side of such changes.
}

type Successor { number: Size, is_plain: Bool }

// Each set's root has the successors of all its members, and those that ran alongside them.
type Grouping { sets: UnionFind, successors: List<List<Successor>>, alongside: List<List<Size>> }

// Returns the roots of the sets that changes lead to from this one.
fn Grouping.later(edit self, root: Size, only_plain: Bool = false) -> Set<Size> {
  var found = Set<Size>(), waiting: List<Size> = [root]
  while waiting.pop() is some(earlier) {
    for successor in @successors[earlier] {
      if only_plain and not successor.is_plain { continue }
      next = @sets.find(successor.number)
      if not found.has(next) { waiting.push(next) }
      found.add(next)
    }
  }

  found
}

fn Grouping.are_apart(edit self, a: Size, b: Size) -> Bool {
  for other in @alongside[a] {
    if @sets.find(other) == b { return true }
  }

  // Two formats lead to each other if a part of their title split off and was absorbed again.
  (leads_on, leads_back) = (@later(a).has(b), @later(b).has(a))
  if not (leads_on and leads_back) { return leads_on or leads_back }
  @later(a, only_plain: true).has(b) or @later(b, only_plain: true).has(a)
}

fn Grouping.join(edit self, first: Size, second: Size) {
  (a, b) = (@sets.find(first), @sets.find(second))
  if a == b or @are_apart(a, b) { return }
  _ = @sets.union(a, b)
  root = @sets.find(a)
  @successors[root] = @successors[a] + @successors[b]
  @alongside[root] = @alongside[a] + @alongside[b]
}

fn Grouping.of(count: Size, relations: Relations) -> Grouping {
  var successors = List.filled(count, List<Successor>())
  for (earlier, number) in relations.plain_changes {
    successors[earlier].push(Successor { number, is_plain: true })
  }

  for (earlier, number) in relations.other_changes {
    if earlier != number {
      successors[earlier].push(Successor { number, is_plain: false })
    }
  }

  // A record may name one title twice, by its print and online ISSNs.
  var siblings = Set.of(relations.siblings), alongside = List.filled(count, List<Size>())
  for (a, b) in relations.links {
    _ = siblings.swap_remove((a, b))
    _ = siblings.swap_remove((b, a))
  }

  for (a, b) in relations.other_changes + siblings.keys() {
    alongside[a].push(b)
    alongside[b].push(a)
  }

  Grouping { sets: UnionFind(), successors, alongside }
}

// Returns a label for each number below `count`, which those of one title share.
pub fn group_numbers(count: Size, relations: Relations) -> List<Size> {
  var grouping = Grouping.of(count, relations)

  // A shared format goes to the latest title, since an online archive reaches back from there.
  later_counts = List.filled_by(count, number => grouping.later(number).size)
  for (a, b) in relations.links.sorted_by(link => later_counts[link.0] + later_counts[link.1]) {
    grouping.join(a, b)
  }

  grouping.sets.labels(count)
}
