// A journal is a set of titles that continue each other, and a title has all of its records.
import text_search
import ./holdings { Holding }
import ./issns { Issn }
import ./quotes { UnreadHolding }
import ./reachability { leads_to, reachable }
import ./runs { Run }
import ./serials { Serial }

// A title has no records if it's only known from another's title change.
pub data Title { names: List<Text>, issns: List<Issn>, records: List<Serial> = [] }

// The shortest name is the one without an addition such as "(Online)".
pub fn Title.name(self) -> Text { @names.min_by(name => name.size) else "[Untitled]" }

// Two names are the same if their keys are.
pub fn name_key(name: Str) -> Text {
  text_search.fold(name).words().list().join(" ").trim_suffix(".")
}

pub fn Title.holdings(self) -> List<Holding> {
  @records.flat_map(record => record.reading.holdings)
}

pub fn Title.runs(self) -> List<Run> { @holdings().flat_map(holding => holding.runs) }

pub fn Title.unread_holdings(self) -> List<UnreadHolding> {
  @records.flat_map(record => record.reading.unread_holdings)
}

// Returns the runs of each holding, whether it's counted or quoted.
pub fn Title.stated_runs(self) -> List<List<Run>> {
  @holdings().map(holding => holding.runs) + @unread_holdings().map(holding => holding.runs)
}

pub Title is Shown {
  fn text(self) -> Text {
    if @issns.is_empty() { return "{@name()} (no ISSN)" }
    "{@name()} (ISSN {@issns.map(issn => "{issn}").join(", ")})"
  }
}

// The titles are oldest first. Each change has the indexes of a title and the one that continues
// it.
pub type Journal { pub readonly titles: List<Title>, changes: List<(Int, Int)> }
  where not titles.is_empty()

pub fn Journal.new(take titles: List<Title>, take changes: List<(Int, Int)>) -> Journal {
  require not titles.is_empty()

  Journal { titles, changes }
}

pub fn Journal.name(self) -> Text { @titles[@titles.size - 1].name() }

pub spec fn Journal.has_holding(self, index: Size, holding: Holding) -> Bool {
  @titles.get(index) is some(title)
    and any record in title.records { record.reading.holdings.has(holding) }
}

// Whether `other` is this title, or is reached from it by changes that all go forward or all go
// back.
pub spec fn Journal.is_in_line(self, title: Int, other: Int) -> Bool {
  leads_to(@changes, title, other) or leads_to(@changes, other, title)
}

// Returns a title with those that led to it or came from it. Any other title may have been
// published alongside it.
pub fn Journal.lineage(self, title: Size) -> List<u32> {
  claim every other in 0..@titles.size {
    if @is_in_line(title, other) { result.any(found => found == other) }
  }

  both = @titles_up_to(title) + @later_titles(title)
  prove every other in 0..@titles.size {
    if @is_in_line(title, other) { both.any(found => found == other) }
  }

  Set.of(both).keys().sorted()
}

fn Journal.titles_up_to(self, title: Size) -> List<u32> {
  claim every other: Int {
    if leads_to(@changes, other, title) { result.any(found => found == other) }
  }

  backwards = @changes.map(((earlier, later)) => (later, earlier))
  proof reachability.paths_reverse(@changes, backwards)
  reachable(@titles.size, backwards, title)
}

pub fn Journal.later_titles(self, title: Size) -> List<u32> {
  claim every other: Int {
    if leads_to(@changes, title, other) and other != title { result.any(found => found == other) }
  }

  reachable(@titles.size, @changes, title).filter(other => other != title)
}

// Whether the title is both earlier and later than another, as when it changed and changed back.
pub fn Journal.is_in_a_loop(self, title: Size) -> Bool {
  successors = @later_titles(title)
  @changes.any(((earlier, later)) => later == title and successors.any(other => other == earlier))
}

// Whether each title is continued by the next, with no branches.
pub fn Journal.is_one_line(self) -> Bool {
  every index in 1..@titles.size { @changes.has((index - 1, index)) }
}
