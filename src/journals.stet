// Links records. Those that share an ISSN are one title, unless a title change or a merger lies
// between them, and titles that continue each other are one journal. Names play no part in either.
// A holdings record goes wherever its parent does.
import graph { Graph }
import text_search
import ./formats { Relations }
import ./holdings { Holding }
import ./issns { Issn }
import ./quotes { UnreadHolding }
import ./reachability { graph_of, leads_to, reachable }
import ./runs { Run }
import ./serials { Serial }
import ./title_changes { TitleLink }

// A title has no records if it's only known from another's title change.
pub data Title { names: List<Text>, issns: List<Issn>, records: List<Serial> = [] }

// The shortest name is the one without an addition such as "(Online)".
pub fn Title.name(self) -> Text { @names.min_by(name => name.size) else "[Untitled]" }

// Two names are the same if their keys are.
pub fn name_key(name: Str) -> Text {
  text_search.fold(name).words().list().join(" ").trim_suffix(".")
}

pub fn Title.holdings(self) -> List<Holding> {
  @records.flat_map(record => record.reading.holdings)
}

pub fn Title.runs(self) -> List<Run> { @holdings().flat_map(holding => holding.runs) }

pub fn Title.unread_holdings(self) -> List<UnreadHolding> {
  @records.flat_map(record => record.reading.unread_holdings)
}

// Returns the runs of each holding, whether it's counted or quoted.
pub fn Title.stated_runs(self) -> List<List<Run>> {
  @holdings().map(holding => holding.runs) + @unread_holdings().map(holding => holding.runs)
}

pub Title is Shown {
  fn text(self) -> Text {
    if @issns.is_empty() { return "{@name()} (no ISSN)" }
    "{@name()} (ISSN {@issns.map(issn => "{issn}").join(", ")})"
  }
}

// The titles are oldest first. Each change has the indexes of a title and the one that continues
// it.
pub type Journal { pub readonly titles: List<Title>, changes: List<(Int, Int)> }
  where not titles.is_empty()

pub fn Journal.name(self) -> Text { @titles[@titles.size - 1].name() }

pub spec fn Journal.has_holding(self, index: Size, holding: Holding) -> Bool {
  @titles.get(index) is some(title)
    and any record in title.records { record.reading.holdings.has(holding) }
}

// Whether `other` is this title, or is reached from it by changes that all go forward or all go
// back.
pub spec fn Journal.is_in_line(self, title: Int, other: Int) -> Bool {
  leads_to(@changes, title, other) or leads_to(@changes, other, title)
}

// Returns a title with those that led to it or came from it. Any other title may have been
// published alongside it.
pub fn Journal.lineage(self, title: Size) -> List<u32> {
  claim every other in 0..@titles.size {
    if @is_in_line(title, other) { result.any(found => found == other) }
  }

  both = @titles_up_to(title) + @later_titles(title)
  prove every other in 0..@titles.size {
    if @is_in_line(title, other) { both.any(found => found == other) }
  }

  Set.of(both).keys().sorted()
}

fn Journal.titles_up_to(self, title: Size) -> List<u32> {
  claim every other: Int {
    if leads_to(@changes, other, title) { result.any(found => found == other) }
  }

  backwards = @changes.map(((earlier, later)) => (later, earlier))
  proof reachability.paths_reverse(@changes, backwards)
  reachable(@titles.size, backwards, title)
}

pub fn Journal.later_titles(self, title: Size) -> List<u32> {
  claim every other: Int {
    if leads_to(@changes, title, other) and other != title { result.any(found => found == other) }
  }

  reachable(@titles.size, @changes, title).filter(other => other != title)
}

// Whether the title is both earlier and later than another, as when it changed and changed back.
pub fn Journal.is_in_a_loop(self, title: Size) -> Bool {
  successors = @later_titles(title)
  @changes.any(((earlier, later)) => later == title and successors.any(other => other == earlier))
}

// Whether each title is continued by the next, with no branches.
pub fn Journal.is_one_line(self) -> Bool {
  every index in 1..@titles.size { @changes.has((index - 1, index)) }
}

// The records and ISSNs of one title share a label.
type Labels { of_records: List<Size>, of_issns: Map<Issn, Size> }

// Returns those of the pairs that some record gives as formats of one title.
fn given_as_formats(records: [Serial], pairs: [(Issn, Issn)]) -> Set<(Issn, Issn)> {
  by_first = Set.of(pairs).keys().group_by(pair => pair.0)
  var found = Set<(Issn, Issn)>()
  for record in records {
    for issn in record.issns {
      if by_first.get(issn) is some(own) {
        found.extend(own.filter(pair => record.issns.has(pair.1)))
      }
    }
  }

  found
}

// Pairs a borrowed ISSN with each that the record says it ran alongside.
fn borrowed_pairs(record: Serial) -> List<(Issn, Issn)> {
  if not record.borrows_issn { return [] }
  record.changes.unfollowed.issns().map(other => (record.issns[0], other))
}

// Returns the indexes of the records that can't go by their first ISSN. It's another record's own,
// and is shared with a journal that they ran alongside.
fn disputed_records(records: [Serial]) -> Set<Size> {
  var found = Set<Size>()
  shared = given_as_formats(records, records.flat_map(record => borrowed_pairs(record)))
  if shared.is_empty() { return found }

  var owned = Set<Issn>()
  for record in records {
    if not record.borrows_issn and record.issns.first() is some(issn) { owned.add(issn) }
  }

  for index, record in records {
    if borrowed_pairs(record).any(pair => shared.has(pair) and owned.has(pair.0)) {
      found.add(index)
    }
  }

  found
}

fn pairs_among(numbers: [Size]) -> List<(Size, Size)> {
  var pairs = List<(Size, Size)>()
  for at, second in numbers { pairs += numbers[..at].map(first => (first, second)) }
  pairs
}

// A record belongs to the title of its first ISSN, unless that's disputed.
fn label_titles(records: [Serial]) -> Labels {
  // Each ISSN gets a number after those of the records, which stand for the records that have none.
  var numbers = Map<Issn, Size>()
  for record in records {
    changed = (record.changes.earlier + record.changes.later).map(link => link.issn)
      + record.changes.unfollowed.issns()
    for issn in record.issns + changed {
      if not numbers.has(issn) { numbers[issn] = records.size + numbers.size }
    }
  }

  disputed = disputed_records(records)
  var own_numbers = List<Size>(), relations = Relations {}
  for index, record in records {
    own = if record.issns.is_empty() or disputed.has(index) {
      index
    } else {
      numbers[record.issns[0]]
    }

    own_numbers.push(own)
    for issn in record.issns { relations.links.push((own, numbers[issn])) }
    for link in record.changes.earlier { relations.plain_changes.push((numbers[link.issn], own)) }
    for link in record.changes.later { relations.plain_changes.push((own, numbers[link.issn])) }

    earlier = record.changes.unfollowed.earlier.map(issn => numbers[issn])
    later = record.changes.unfollowed.later.map(issn => numbers[issn])
    relations.other_changes += earlier.map(other => (other, own)) + later.map(other => (own, other))
    relations.siblings += pairs_among(earlier) + pairs_among(later)
  }

  labels = formats.title_labels(records.size + numbers.size, relations)
  for _, edit number in numbers { number = labels[number] }
  Labels { of_records: own_numbers.map(own => labels[own]), of_issns: numbers }
}

// Returns a label for each record, which those of one title share.
pub fn title_labels(records: [Serial]) -> List<Size> { label_titles(records).of_records }

// Returns the ISSNs on the two sides of each of the record's plain changes.
fn changed_issns(record: Serial) -> List<(Issn, Issn)> {
  own = record.issns.first() else return []
  (record.changes.earlier + record.changes.later).map(link => (own, link.issn))
}

// Returns those of the titles whose own records differ in name.
fn with_several_names(titles: Set<Size>, records: [Serial], labels: [Size]) -> Set<Size> {
  var first_names = Map<Size, Text>(), found = Set<Size>()
  for index, record in records {
    if not titles.has(labels[index]) { continue }
    key = name_key(record.name else continue)
    if first_names.get_or_insert(labels[index], key) != key { found.add(labels[index]) }
  }

  found
}

// A title that changed and kept its ISSN may have started again at v.1, and then only a year tells
// its volumes apart. Returns the records, with that title's undated holdings quoted.
pub fn allow_for_restarts(take records: List<Serial>) -> List<Serial> {
  // If a change lies between two formats, records of both names may go by either of their ISSNs.
  between_formats = given_as_formats(records, records.flat_map(record => changed_issns(record)))
  if between_formats.is_empty() and not records.any(record => record.changes.keeps_issn) {
    return records
  }

  Labels { of_records: labels, of_issns } = label_titles(records)
  var suspects = Set<Size>()
  for (own, other) in between_formats { suspects.extend([of_issns[own], of_issns[other]]) }
  var changed = with_several_names(suspects, records, labels)
  for index, record in records {
    if record.changes.keeps_issn { changed.add(labels[index]) }
  }

  for index, edit record in records {
    if changed.has(labels[record.parents.first() else index]) { record.quote_undated_holdings() }
  }

  records
}

// Returns the indexes of each parent's holdings records, in the order read.
fn tied_records(records: [Serial]) -> Map<Size, List<Size>> {
  var tied = Map<Size, List<Size>>()
  for index, record in records {
    for parent in record.parents { tied.get_or_insert(parent, []).push(index) }
  }

  tied
}

fn group_by_issn(records: [Serial]) -> List<Title> {
  (labels, tied) = (label_titles(records), tied_records(records))
  var titles = Map<Size, Title>()
  for index, record in records {
    if record.is_deleted or not record.parents.is_empty() { continue }
    label = labels.of_records[index]
    edit title = titles.get_or_insert(label, Title { names: [], issns: [] })
    title.records.push(record)
    if tied.get(index) is some(others) { title.records += others.map(other => records[other]) }
    if record.name is some(name) { title.names.push(name) }
    for issn in record.issns {
      if labels.of_issns[issn] == label { _ = title.issns.push_unique(issn) }
    }
  }

  titles.values()
}

// Every title in the catalog, before they're divided into journals.
type TitleIndex { titles: List<Title> = [], by_issn: Map<Issn, Int> = Map() }

fn TitleIndex.add(edit self, take title: Title) -> Int {
  index = @titles.size
  for issn in title.issns { @by_issn[issn] = index }
  @titles.push(title)
  index
}

fn TitleIndex.find_or_add(edit self, link: TitleLink) -> Int {
  if @by_issn.get(link.issn) is some(index) { return index }
  @add(Title { names: if link.name is some(name) { [name] } else { [] }, issns: [link.issn] })
}

// Returns the title changes. Either of the two records is enough to state one.
fn TitleIndex.resolve_changes(edit self) -> List<(Int, Int)> {
  var changes = List<(Int, Int)>()
  for index in 0..@titles.size {
    earlier = @titles[index].records.flat_map(record => record.changes.earlier)
    later = @titles[index].records.flat_map(record => record.changes.later)
    for link in earlier { changes.push((@find_or_add(link), index)) }
    for link in later { changes.push((index, @find_or_add(link))) }
  }

  changes.filter(((earlier, later)) => earlier != later)
}

fn Journal.of(members: [u32], titles: [Title], predecessors: Graph) -> Journal {
  var changes = List<(Int, Int)>()
  for later, member in members {
    for predecessor in predecessors.successors(member) {
      earlier = members.find(predecessor) else panic("linked titles are in one journal")
      changes.push((earlier, later))
    }
  }

  Journal { titles: members.map(member => titles[member]), changes }
}

// Returns the journals in the order of their latest names.
pub fn link_records(take records: List<Serial>) -> List<Journal> {
  var index = TitleIndex {}
  for title in group_by_issn(allow_for_restarts(records)) { _ = index.add(title) }
  changes = index.resolve_changes()

  predecessors = graph_of(index.titles.size, changes).reversed()
  oldest_first = predecessors.strongly_connected_components().order
  journal_numbers = predecessors.connected_components().labels
  groups = oldest_first.group_by(title => journal_numbers[title])
  var journals = groups.map((_, members) => Journal.of(members, index.titles, predecessors))
  journals.sort_by(journal => text_search.fold(journal.name()))
  journals
}
