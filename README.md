# Journal Holdings Combiner

A library's catalog may have five records for one journal, and a student can't tell which of them has their issue. This program reads those records, as MARCXML, and writes one plain statement of what the library has of each journal, in print and online. It also says where a cited issue can be read. It links records by ISSN, follows title changes, keeps gaps and allows for embargoes. Whatever it can't interpret, it quotes for a librarian and doesn't count.

Before you rely on an answer, read [Limits](#limits), which says when one may be wrong.

## Running it

You need Stet, Python 3.11 or later and a C compiler. Run these commands in the project's folder. The first writes tmp/main, and the folder tmp/main.foreign that has to stay beside it.

    $ stet build

**`coverage`** states what the library has. `--map` names a file that says where your records keep each fact, and `--today` gives the day to count embargoes from, if it isn't today.

    $ tmp/main coverage --map sample/map.json --today 2027-01-08 sample/print.xml sample/online.xml
    Coastal ecology
      The library has v.1 (1950) to v.8 (1957); v.11 (1960) to December 2025.
      Gap between v.8 (1957) and v.11 (1960).
      As Bulletin of the Shore Society (ISSN 1111-1119):
        Print (Annex): v.1 (1950) to v.8 (1957); v.11 (1960) to v.20 (1969)
      As Coastal ecology (ISSN 2222-2227, 3333-3335):
        Print (Science Library, QH541 .C6): v.21 (1970) to v.50 (1999)
        Online (Tidewater Press, https://press.example/ce): v.48 (1997) onward, except the most recent 12 months
        Online (Journal Archive, https://archive.example/ce): 1970 onward, except this year and the 5 years before

    Coastal ecology letters (ISSN 4444-4443)
      The library has v.1 (1988) to v.4 (1991).
      A librarian can check the holdings that are quoted below, which aren't counted.
      Print (Annex): v.1 (1988) to v.4 (1991)
      Print (Annex), not interpreted: "866 $a v.5-9 (1992-1996) $z Some issues missing"

A *run* is an unbroken range, such as v.1 to v.8, and it's *open* if it has no end, as in "1970 onward". The *summary* is the sentence that begins "The library has". Under each title, the counted holdings with the same format and place share one line, with their runs joined. A line has just one embargo, so a place has a line for each of its embargoes unless one of them suits all its holdings. Where a journal's titles are stated apart, a gap is only a "Possible gap" if an earlier or later title's counted run may fill any of it.

**`find`** answers a citation with Available, Uncertain, Under embargo or Not held. Give an ISSN or a whole title, with `--volume` (and `--issue`), `--year` (and `--month`), or both.

    $ tmp/main find --map sample/map.json --journal "Coastal Ecology" --volume 5 --year 1954 sample/print.xml sample/online.xml
    Available: Coastal ecology (ISSN 2222-2227, 3333-3335), v.5 (1954)
      Available: Print (Annex): v.1 (1950) to v.8 (1957); v.11 (1960) to v.20 (1969), under the title Bulletin of the Shore Society

**`review`** quotes, for a librarian, the holdings and links that couldn't be used. It also lists the records that are marked as deleted, and links to related resources (856 with second indicator 2), which the other commands ignore.

    $ tmp/main review --map sample/map.json sample/print.xml sample/online.xml
    sample/print.xml, record 3 (p3): Coastal ecology letters
      Not interpreted, since it has a note, which may leave out some issues: "866 $a v.5-9 (1992-1996) $z Some issues missing"

The exit code is 2 for a bad option, map or file, and 1 if `find` doesn't show the issue as available, or answers for several titles with that name. Earlier and later titles of one name share the latest one's answer if theirs agree. Each run reads all the files: 500,000 short records (158 MB) took about half a minute.

## The map

[sample/map.json](sample/map.json) is one to start from. `245$anp` means subfields a, n and p of field 245, and `001` means a whole field. What the map doesn't name isn't read, so name every place where your records keep notes and embargoes.

| Name | What it gives |
|-|-|
| `title` (required) | The title, for showing and looking up. |
| `issns` (required) | The ISSNs of this title, in any format. |
| `holdings` (required) | For each kind of holding, a `format` to call it by and its `statement`, and optionally its `place`, `embargo`, `notes` and `coded` (the tags of its `captions` and `values`). An embargo or note with another tag applies to all of the record's holdings of that kind. |
| `earlier_title`, `later_title` | A linked title's `issn` and optional `title`, and the `second_indicators` that mean a plain change of title. |
| `other_holdings` | Tags of holdings that are always quoted. |
| `indexes` | Tags of indexes. They hold no issues, so only `coverage` lists them, last under their title. |
| `online_places` | Names of places that only mean "online", such as `Internet`, in any case. |
| `id` | The record's number, for `review` and `belongs_to`. |
| `belongs_to` | Where a holdings record gives its parent's id. It needs `id`. |

A coded or index tag can't also be a statement's, or in `other_holdings`. MARC has no standard subfield for an embargo's length, so the sample's `856$e` is a local choice.

## How records are read

These are the main rules, and [NOTES.md](NOTES.md) has the finer ones.

- **Statements** look like `v.1(1950)-v.8(1957), v.11(1960)-`, `v.1-20 (1950-1969)`, `v.5:no.1-3`, `Mar. 1997-2003` or `1997 to present`. One closing comma or semicolon is ignored, except after a dash.
- **Coded holdings** are read as the statements that they spell. With `853 $8 1 $a v. $b no. $i (year) $j (month)`, the field `863 $8 1.1 $a 1-3 $b 2-4 $i 1950-1952 $j 04-10` spells `v.1:no.2(1950:Apr.)-v.3:no.4(1952:Oct.)`. The captions may also be `$a (year) $b (month)`. A value is like `5`, `1-8` or `11-`, and a year or a month may have a slash, as in `1962/63` or `03/04`. `$x` and `$z` are always notes, and second indicator 4 (not published) has the field quoted.
- **Embargoes** look like `12 months`, `90 days`, `P1Y`, `Most recent 2 years not available` or `5-year moving wall`, which leaves out this year and the five before.

A holding with any other wording, or with a note, is quoted and not counted. So is a place with no statement.

**Online places.** One of the map's `online_places` needs no statement if it has no note and its record has an 856 that's a holding. A statement such as an 866 that is or may be at one is quoted if its record or parent has an embargo that it doesn't take, or a link with a note. If one shelf and online places are listed together before a record's only statement besides links, and one of its links is counted, that statement is at the shelf.

**Remarks.** A note or an unreadable statement, such as `v.3 and 1975 never received`, is a remark, and may also have other ranges at its place in the record quoted. A number in it is understood straight after a caption such as `v.` or `no.`, or else as a year from 1600 to 2999. If they all are, the ranges are quoted that may overlap the span of its volumes or the span of its years. If any isn't, as in `2 issues of 1964 never received`, all those ranges are quoted.

**Separate holdings records.** A record with the `belongs_to` field and no valid ISSN is a holdings record. Its parent is the record, in any of the files, that has that id and is neither deleted nor a holdings record. Its holdings count under the parent's title, and take the embargoes and notes that apply to all the parent's holdings of their kind. If several records of one title match, the first is the parent. If several titles match, its holdings are quoted under each. If none does, it stands alone and `review` says so.

**Mergers, splits and absorptions** aren't followed, since such journals ran side by side. Two ISSNs with one between them are never one title, and a format that they share goes with the later one.

**Numbering that starts again.** A title with a new ISSN may start again at v.1, and its volumes are kept apart from the old title's. If a plain title change keeps its ISSN, that title's holdings are quoted unless each volume that starts or ends a run has a year. So are a title's whose own records differ in name, if a plain change links one of its ISSNs to another that a record gives as its other format.

**A replaced title's open run,** such as `v.1(1950)-`, is only Available up to where a later title's holdings begin, whether they're counted or quoted.

## Limits

### When Available may be wrong

In these cases, `coverage` may also list issues that can't be read, or leave out a real gap.

**A remark may miss the range that it's about.** Its words aren't understood, apart from a few such as "Lacks" and "missing". The remark is still quoted below the answer.

- It reaches beyond its numbers. `Before v.25 discarded` is only taken to be about v.25, `v.5 and later discarded` about v.5, and `1960s discarded` about 1960.
- It names no volume or year in digits, as in `Current issues only`, `no.45 never received` or `v.XV never received`.
- It's in another record or another link. A parent's `866 $a Lacks v.3` doesn't reach its holdings records, even at the same place. Links say nothing about each other, even if they have one address, so long as the map gives each its own place.
- It's an 863 whose coding isn't understood, and it shortens a year after a dash. If no 853 goes with `$i 1962-70`, that's taken to be about v.70.

**An embargo may be missed.**

- It's in a field or subfield that the map doesn't name. Case matters, so `856$E` doesn't read `$e`. Then nothing shows the embargo.
- It's in an 856 of its own, and not in the link that it's meant for. That 856 is quoted, but the link is counted with no embargo.
- It's in a record that's neither the holding's own nor its parent. A record with a valid ISSN has no parent, even if it gives an id, so it takes no embargo from that record.
- An 866 or 863 is at an online place that isn't among the map's `online_places`, so its links' embargoes don't reach it.

**The numbering may have started again unseen.** A volume from one side may then be taken for the other's, and runs are joined across the restart. So `v.1-10` and `v.1(1980)-v.3(1982)` print as just "v.1 to v.10", and v.5 (1984) is Available.

- The numbering starts again with no change of title, or when a title changes back to its old ISSN.
- The ISSN is kept, and no record has a plain title change that names it. The change may not be recorded, may have no valid ISSN, may be in a field or have an indicator that the map doesn't list, or may only be in a deleted record.
- The ISSN is kept and the change is recorded, but the years don't settle it: the citation has no year, both sides have that volume in the year of the change, the old title's run was left open, or one run spans the restart.

**A replaced title's open run may go on too long.** `coverage` prints it as "onward", and it's Available for any year before a later title's holdings begin, even one after the change. If no later title has a holding whose statement can be read, nothing ends it.

**One title's holdings may be taken for another's.**

- Records that have the same ISSN as their own are always one title, even if their journals ran side by side.
- Two parts of a split that share an ISSN are taken for one title, unless one record names them both. So are two partners in a merger whose records only name its result, unless that has the shared ISSN too.
- If an online ISSN was kept through a title change, the old title's online record goes to the new title. Both titles may then print under the old name, if that's the shorter.
- If a holdings record's parent is deleted, and another journal's record has the same id, the holdings count as that journal's. `review` doesn't mention them.

**A list that goes backwards is counted.** `v.12(1990),3-` probably means from issue 3 of v.12, but it's read as "v.3 onward", and `review` says nothing.

### When Not held may be wrong

- The holding is in a record that couldn't be linked, as when its ISSN is written `1111-1119 (Print)`, or it's under a title that a 780 or 785 names with no ISSN. It may also be under a journal that absorbed this one, merged with it or split from it. `find` gives no warning, though `review` lists such links.
- The holding is in a holdings record whose parent has two id fields, such as two 035s. That parent matches by neither, and `review` says that no record has the id.
- The statement is doubtful. `v.1-20 (1950)` is taken to end in 1950, so v.5 (1954) is Not held. `v.1:no.2-20` is taken for part of v.1, so v.5 is Not held.
- The citation's year is wrong. v.9 (1960) is Not held in `v.1(1950)-v.10(1959)`.

### When Gap may be wrong

A holding that's lost in one of the first two ways above may leave a false gap too, and so may a doubtful statement.

- Gaps are named from counted holdings alone, so a "Gap" may be named where a quoted holding has the issues. That can be a long stretch. A note such as `v.53-54 at bindery` has every range at its place quoted, even `v.1-50`, since its 54 follows no caption. Written as `v.53-v.54 at bindery`, it only reaches the ranges that may have those volumes.
- Issues are taken to count from 1 in each volume. If they're numbered straight through, a complete set may get "Gap between v.5 no.60 (1954) and v.6 no.61 (1955)".

### When `find` misses a title

If it says that no journal has the title, try the ISSN.

- A title that ends in an ellipsis, such as "Annual report ...", is only found without it.
- A Japanese or Korean title isn't found as it's usually typed, if the record has it in decomposed Unicode (NFD).
- A title with MARC's non-sorting marks (U+0098 and U+009C) around a word, as in "The Lancet", isn't found, and each mark prints as a replacement character.
- A title with no record of its own takes its name from the first 780 or 785 that's read for it. If that has no `$t`, or the map leaves out that `title`, it's "[Untitled]" and isn't found by name, even if another record names it. So is a title whose own records have no 245. If it's the latest title, the whole journal is headed "[Untitled]".

### When a place is unclear

- A place that only has an index counts as a place with no statement. It can have the record's other holdings printed at "Main or Reference or Annex".
- A place with two embargoes may have two lines that overlap, as with `1950-` under 12 months and `1990-` under 6. Both lines are true.

## What's proved, and what's tested

Two things are true of all the proofs.

**They begin once the records have been read and linked.** These earlier jobs are only tested, and a mistake in one can still make a missing or embargoed issue Available:

- Reading the XML, the map, statements, embargoes and ISSNs.
- Deciding which place and embargo go with a holding, and whether an online place, a note or a remark such as "v.3 never received" has it quoted and not counted.
- Leaving out deleted records, related links, indexes and online places.
- Deciding which records are one title, and which titles are one journal.

The printed wording is only tested too.

**Those about issues suppose that the records' dates are right.** If a run starts or ends at "v.5 (1954)", then all of v.5 came out in 1954, in order with the other volumes. So most say nothing of numbering that starts again, of "v.5 (1950-1953)", or of a citation whose volume and year contradict the records.

Below, a holding *offers* an issue if one of its runs includes it, and its month is past any embargo.

| Proved | Only tested |
|-|-|
| A month counts as past an embargo just when every day of it is, whether the embargo is in days, months or years, or is a moving wall. A holding is Under embargo only if every day of the cited date is. | Getting today's date. That an embargoed date gets Under embargo, and not Uncertain or Not held. |
| `find` heads its answer Available only if a holding of the journal with that ISSN offers every issue that the citation could mean. For a date after this month, a holding is Available only if it has a run that ends at an issue dated as late. | Which journal a name finds. That a volume under another title, or in a replaced title's open run, is the one that was cited. Leaving out titles that ran alongside. Printing the right places below the heading. |
| `find` searches every holding of each title that you ask for, and of its earlier and later titles. If one offers the issue, or is quoted, you get an answer headed Available or Uncertain, and each quoted holding is shown. | Which names count as the same. When titles of one name share an answer, and that it's the latest's. That a full citation of an offered issue is headed Available, and not Uncertain. |
| A summary has no issue that its holdings don't offer. It has all that they do offer, except from the dates of a last volume that's partly or wholly under embargo. | Which titles share a summary, and that it's given all their holdings. |
| Leaving a run out of a summary and its gaps, because another run dates its first volume under the embargo, loses no issue that's offered, so long as no volume spans three calendar years. | That every such run is left out. |
| Even if the dates are wrong, the step that joins two runs never crosses a missing volume or a missing year. | That summaries and lines only join runs by that step. |
| No issue in a named gap is offered by the holdings in that summary. A quoted holding may still have it, and so may a title with a summary of its own, so try `find` before you give up. | Whether it's called a gap or a possible gap. |
| The test of whether runs may fill a gap never says no if they have an issue in it. | That a title's gaps are tested against the runs of all its earlier and later titles, cut at their embargoes, and are then called possible. That it says no when they can't. |
| In a list of runs, a whole missing year is in a named gap, if all the runs before it are dated earlier and all those after it later. | Putting the runs in order, and printing these gaps under the summary. Naming gaps of volumes or issues. |
| A place's lines in `coverage` have just the issues that its counted holdings have, and offer just those that they offer today. A place only has two lines if their embargoes differ. | That each title's holdings go to its own lines, and which places print alike. When different embargoes share a line, even "1 year" and "12 months". The order of the lines, how far their runs are joined, and leaving a lone holding as it was recorded. |
| Joining a record's counted coded fields neither adds an issue to what the record offers, nor loses one. A citation with only a year may still get another answer from a joined run than from its parts. | Spelling a field out, and that it's counted or quoted as its written form would be. Which fields are joined, and their places. |
| An id that isn't blank matches just the records that have it, other than deleted records and holdings records. Of the matches, just the first of each title is kept. | Which records are holdings records, and looking up the id that each gives. That its holdings go under the matched titles alone, take the parent's embargoes and notes, and never join two journals. |

In a holding with an embargo, each run that ends has to end at a date. That's checked whenever such a holding is made.

The tests draw these inputs:

- A made-up journal with a known history, which has up to three titles, numbering that may start again, a title that may change back or keep its ISSN, open runs and each kind of embargo. Its verdicts, and its printed summaries, gaps and lines for each place, are compared with the truth.
- Lists of runs, which are written in eleven forms and have to read back the same, and lists of volumes, whose runs and gaps are compared with a checklist.
- Records, whose titles, journals and lines of succession are compared with plain models, as are the titles that may have changed under one ISSN.
- Mergers, splits and absorptions, which have to keep their journals apart.
- Shelves, online places and links in any order, whose statements have to keep to their record's and parent's embargoes.
- Remarks made of phrases with known meanings, which have to stop just the ranges that they may be about.
- Another title's run beside a gap, a later title's quoted holding beside an open run, and a dated run beside one behind a moving wall.
- Coded holdings, some with a slash in their dates, which have to offer the same issues at the same places as they do written out.
- Holdings records and parents that share a few ids, whose ties are compared with a plain model.
- A title for each decade, whose gaps are compared with the years that are missing.
- Titles that share a name, whose answer is compared with those for their ISSNs.
- Deleted records, and related links under several maps, which mustn't change what `coverage` and `find` print.
- Holdings that can't be interpreted, which all three commands have to quote, and places and notes that have to show.

## Working on the code

Python's xml.etree.ElementTree reads the XML, in a sandbox, and the rest is Stet. A record goes through these modules in src/, from top to bottom.

| Job | Modules |
|-|-|
| Reading the files | `main` has the commands. `marcxml` reads the records, `field_map` reads the map, and `intake` takes the records through the next two jobs. |
| Saying whose each record is | `serials` reads a record's name, `issns` and `title_changes`. `labels` and `formats` decide which records are one title, `ties` finds parents, and `restarts` finds numbering that may start again. |
| Reading its holdings | `entries` parses each statement, by `statements`, `coded` and `words`. `readings` counts it or makes one of the `quotes`, by its `places`, `limits` and `remarks`. |
| Linking records | `linking` gathers them into `journals`, whose changes `reachability` follows. |
| Answering | `coverage` and `place_lines` write the statements, `lookup` and `availability` answer `find`, and `review` lists the quotes. |

They share `points`, `runs`, `embargoes` and `holdings`, and `issues` has the terms that the claims are written in. A module's tests are beside it, src/scenes/ has the tests of whole commands, and the scripts in test/ run the built program. To check a change, run `stet prove --thorough` and then `stet test --thorough --scripts`.
