// Gives each place one line for what it has of a title.
import time { Date }
import ./embargoes { Embargo }
import ./holdings { Holding }
import ./runs

// A line's embargo applies to all of its runs, so holdings only share one if their terms are equal.
fn terms(holding: Holding) -> (Text, Embargo?) {
  (holding.place, holding.embargo.map(embargo => embargo.in_months()))
}

// Whether the holding would offer the same issues today under this embargo as under its own.
fn suits(holding: Holding, embargo: Embargo?, today: Date) -> Bool {
  holding.embargo.map(own => own.in_months()) == embargo.map(other => other.in_months())
    or (holding.is_past(holding.embargo, today) and holding.is_past(embargo, today))
}

// Returns, for each place that has one, the first of its embargoes that suits all its holdings.
// That may be no embargo at all.
fn shared_embargoes(held: [Holding], today: Date) -> Map<Text, Embargo?> {
  var shared = Map<Text, Embargo?>()
  for place, group in held.group_by(holding => holding.place) {
    for embargo in Set.of(group.map(holding => holding.embargo)) {
      if group.all(holding => suits(holding, embargo, today)) {
        shared[place] = embargo
        break
      }
    }
  }

  shared
}

fn joined(group: [Holding]) -> Holding {
  if group is [only] { return only }
  Holding { ..group[0], runs: runs.merge(group.flat_map(holding => holding.runs)) }
}

// Takes one title's holdings, and returns a holding for each line, in the order of their first.
pub fn lines(held: [Holding], today: Date) -> List<Holding> {
  shared = shared_embargoes(held, today)
  restated = held.map(holding => {
    if shared.get(holding.place) is some(embargo) {
      Holding { ..holding, embargo }
    } else {
      holding
    }
  })

  restated.group_by(holding => terms(holding)).map((_, group) => joined(group))
}
