// Gives each place one line for what it has of a title.
import ./embargoes { Embargo }
import ./holdings { Holding }
import ./runs

// A line's embargo applies to all of its runs, so holdings only share one if their terms are equal.
fn terms(holding: Holding) -> (Text, Embargo?) {
  (holding.place, holding.embargo.map(embargo => embargo.in_months()))
}

fn joined(group: [Holding]) -> Holding {
  if group is [only] { return only }
  Holding { ..group[0], runs: runs.merge(group.flat_map(holding => holding.runs)) }
}

// Takes one title's holdings, and returns a holding for each line, in the order of their first.
pub fn lines(held: [Holding]) -> List<Holding> {
  held.group_by(holding => terms(holding)).map((_, group) => joined(group))
}
