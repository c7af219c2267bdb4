// Gives each place one line for what it has of a title.
import time { Date }
import ./embargoes { Embargo }
import ./holdings { Holding }
import ./issues { Issue }
import ./runs

spec fn all_agree(held: [Holding], issue: Issue) -> Bool {
  every holding in held { issue.agrees_with_all(holding.runs) }
}

// Whether the place has the issue, even if that's still under embargo.
spec fn is_held_at(held: [Holding], place: Text, issue: Issue) -> Bool {
  any holding in held { holding.place == place and issue.is_in_any(holding.runs) }
}

spec fn is_offered_at(held: [Holding], place: Text, issue: Issue, today: Date) -> Bool {
  any holding in held { holding.place == place and holding.offers(issue, today) }
}

spec fn allows(embargo: Embargo?, issue: Issue, today: Date) -> Bool {
  limit = embargo else return true
  limit.allows(issue.month, today)
}

// A line's embargo applies to all of its runs, so holdings only share one if their terms are equal.
fn terms(holding: Holding) -> (Text, Embargo?) {
  claim result.0 == holding.place
  claim every issue: Issue {
    every today: Date {
      holding.offers(issue, today)
        == (issue.is_in_any(holding.runs) and allows(result.1, issue, today))
    }
  }

  (holding.place, holding.embargo.map(embargo => embargo.in_months()))
}

// Whether the holding would offer the same issues today under this embargo as under its own.
fn suits(holding: Holding, embargo: Embargo?, today: Date) -> Bool {
  claim every issue: Issue {
    if result and issue.is_in_any(holding.runs) {
      holding.offers(issue, today) == allows(embargo, issue, today)
    }
  }

  holding.embargo.map(own => own.in_months()) == embargo.map(other => other.in_months())
    or (holding.is_past(holding.embargo, today) and holding.is_past(embargo, today))
}

// Returns, for each place that has one, the first of its embargoes that suits all its holdings.
// That may be no embargo at all.
fn shared_embargoes(held: [Holding], today: Date) -> Map<Text, Embargo?> {
  claim every holding in held {
    if result.get(holding.place) is some(embargo) { suits(holding, embargo, today) }
  }

  var shared = Map<Text, Embargo?>()
  for place, group in held.group_by(holding => holding.place) {
    for embargo in Set.of(group.map(holding => holding.embargo)) {
      if group.all(holding => suits(holding, embargo, today)) {
        shared[place] = embargo
        break
      }
    }
  }

  shared
}

// Puts each holding under its place's shared embargo, if there is one.
fn restate(held: [Holding], today: Date) -> List<Holding> {
  claim result.size == held.size
  claim every at, holding in held {
    result[at].place == holding.place and result[at].runs == holding.runs and every issue: Issue {
      result[at].offers(issue, today) == holding.offers(issue, today)
    }
  }

  shared = shared_embargoes(held, today)
  held.map(holding => {
    embargo = shared.get(holding.place) else return holding
    Holding { ..holding, embargo }
  })
}

fn joined(group: [Holding]) -> Holding {
  require not group.is_empty()
  claim result.place == group[0].place and result.embargo == group[0].embargo
  claim every issue: Issue {
    if all_agree(group, issue) {
      issue.is_in_any(result.runs) == group.any(holding => issue.is_in_any(holding.runs))
    }
  }

  if group is [only] { return only }
  Holding { ..group[0], runs: runs.merge(group.flat_map(holding => holding.runs)) }
}

spec fn is_held_on(held: [Holding], key: (Text, Embargo?), issue: Issue) -> Bool {
  any holding in held { terms(holding) == key and issue.is_in_any(holding.runs) }
}

fn join_by_terms(held: [Holding]) -> List<Holding> {
  claim every issue: Issue {
    every key: (Text, Embargo?) {
      if all_agree(held, issue) {
        is_held_on(result, key, issue) == is_held_on(held, key, issue)
      }
    }
  }

  claim every a, first in result {
    every b, second in result { a == b or terms(first) != terms(second) }
  }

  groups = held.group_by(holding => terms(holding)).values()
  prove every group in groups {
    not group.is_empty()
      and every holding in group { held.has(holding) and terms(holding) == terms(group[0]) }
  }

  prove every holding in held {
    any group in groups { group.has(holding) }
  }

  prove every a, first in groups {
    every b, second in groups { a == b or terms(first[0]) != terms(second[0]) }
  }

  var found = List<Holding>()
  for at, group in groups {
    invariant found.size == at and every done in 0..at {
      terms(found[done]) == terms(groups[done][0]) and every issue: Issue {
        if all_agree(held, issue) {
          issue.is_in_any(found[done].runs)
            == groups[done].any(holding => issue.is_in_any(holding.runs))
        }
      }
    }

    found.push(joined(group))
  }

  found
}

// Takes one title's holdings, and returns a holding for each line, in the order of their first.
pub fn lines(held: [Holding], today: Date) -> List<Holding> {
  // A place's lines show all the issues that it has, and no others.
  claim every issue: Issue {
    every place: Text {
      if all_agree(held, issue) {
        is_held_at(result, place, issue) == is_held_at(held, place, issue)
      }
    }
  }

  // No line offers an issue that's under embargo there, or puts an offered one under embargo.
  claim every issue: Issue {
    every place: Text {
      if all_agree(held, issue) {
        is_offered_at(result, place, issue, today) == is_offered_at(held, place, issue, today)
      }
    }
  }

  // A place only has two lines if their embargoes differ.
  claim every a, first in result {
    every b, second in result {
      a == b or first.place != second.place or first.embargo != second.embargo
    }
  }

  restated = restate(held, today)
  found = join_by_terms(restated)
  prove every issue: Issue {
    every at, holding in held {
      if all_agree(held, issue) and holding.offers(issue, today) {
        is_held_on(restated, terms(restated[at]), issue)
          and is_held_on(found, terms(restated[at]), issue)
          and is_offered_at(found, holding.place, issue, today)
      }
    }
  }

  found
}
