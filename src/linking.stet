// Gathers records into titles, and titles that continue each other into journals. A holdings record
// goes wherever its parent does.
import graph { Graph }
import text_search
import ./issns { Issn }
import ./journals { Journal, Title }
import ./labels { Labels }
import ./reachability { graph_of }
import ./serials { Serial }
import ./title_changes { TitleLink }

// Returns the indexes of each parent's holdings records, in the order read.
fn tied_records(records: [Serial]) -> Map<Size, List<Size>> {
  var tied = Map<Size, List<Size>>()
  for index, record in records {
    for parent in record.parents { tied.get_or_insert(parent, []).push(index) }
  }

  tied
}

fn group_by_issn(records: [Serial]) -> List<Title> {
  (labels, tied) = (Labels.of(records), tied_records(records))
  var titles = Map<Size, Title>()
  for index, record in records {
    if record.is_deleted or not record.parents.is_empty() { continue }
    label = labels.of_records[index]
    edit title = titles.get_or_insert(label, Title { names: [], issns: [] })
    title.records.push(record)
    if tied.get(index) is some(others) { title.records += others.map(other => records[other]) }
    if record.name is some(name) { title.names.push(name) }
    for issn in record.issns {
      if labels.of_issns[issn] == label { _ = title.issns.push_unique(issn) }
    }
  }

  titles.values()
}

// Every title in the catalog, before they're divided into journals.
type TitleIndex { titles: List<Title> = [], by_issn: Map<Issn, Int> = Map() }

fn TitleIndex.add(edit self, take title: Title) -> Int {
  index = @titles.size
  for issn in title.issns { @by_issn[issn] = index }
  @titles.push(title)
  index
}

fn TitleIndex.find_or_add(edit self, link: TitleLink) -> Int {
  if @by_issn.get(link.issn) is some(index) { return index }
  @add(Title { names: if link.name is some(name) { [name] } else { [] }, issns: [link.issn] })
}

// Returns the title changes. Either of the two records is enough to state one.
fn TitleIndex.resolve_changes(edit self) -> List<(Int, Int)> {
  var changes = List<(Int, Int)>()
  for index in 0..@titles.size {
    earlier = @titles[index].records.flat_map(record => record.changes.earlier)
    later = @titles[index].records.flat_map(record => record.changes.later)
    for link in earlier { changes.push((@find_or_add(link), index)) }
    for link in later { changes.push((index, @find_or_add(link))) }
  }

  changes.filter(((earlier, later)) => earlier != later)
}

fn journal_of(members: [u32], titles: [Title], predecessors: Graph) -> Journal {
  var changes = List<(Int, Int)>()
  for later, member in members {
    for predecessor in predecessors.successors(member) {
      earlier = members.find(predecessor) else panic("linked titles are in one journal")
      changes.push((earlier, later))
    }
  }

  Journal(members.map(member => titles[member]), changes)
}

// Returns the journals in the order of their latest names.
pub fn link_records(take records: List<Serial>) -> List<Journal> {
  var index = TitleIndex {}
  for title in group_by_issn(records) { _ = index.add(title) }
  changes = index.resolve_changes()

  predecessors = graph_of(index.titles.size, changes).reversed()
  oldest_first = predecessors.strongly_connected_components().order
  journal_numbers = predecessors.connected_components().labels
  groups = oldest_first.group_by(title => journal_numbers[title])
  var journals = groups.map((_, members) => journal_of(members, index.titles, predecessors))
  journals.sort_by(journal => text_search.fold(journal.name()))
  journals
}
