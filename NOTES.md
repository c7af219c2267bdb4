# Notes

These are the rules that SPEC.md and README.md don't give. No question about the spec is open.

## Rules that must always hold
1. I'm told that an issue is available only if some holding includes it.
2. Combining holdings never closes a real gap, and never loses an issue that the library has.
3. I'm never sent to online access for an issue that's still under its embargo.
4. Two journals are never joined because their titles are alike. Only ISSNs join records, except that an id ties a holdings record to its parent.
5. A holding that can't be interpreted is never guessed at or dropped. It's quoted for a librarian.
6. I'm never turned away from an issue that can be read, whether by "Not held", by "Under embargo" or by a named gap.
7. A deleted record or a related link never makes an issue Available, and never closes a gap.
8. Whatever is left out of the count is shown to a librarian, except an online place that says nothing more.
9. A holdings record never makes an issue available in any journal but its parent's, and never joins two journals.
10. Coded holdings offer exactly the issues that they would if written out.
11. In `coverage`, every counted holding's issues are on a line for its own place, under its own title.
12. A line never shows an issue that its place doesn't have.
13. A statement at an online place never gets me past its record's embargo.
14. A number in a remark that isn't understood never leaves a range at its place counted.
15. Journals that a record says ran side by side are never one title, unless their records have the same ISSN as their own. Only their names could then say which of that ISSN's records are whose, so they're one title, and `review` quotes the merger, split or absorption.

## Other rules

### Files and records
- If any file can't be read, or has a field that's misplaced or in another namespace, nothing is stated, since a partial catalog would show false gaps.
- A record is deleted if its leader's sixth character, counting blanks, is `d`. `coverage` and `find` ignore all of it, even its ISSNs and title changes. It cancels no other record, and keeps its number in the file. `review` only says that it's deleted.
- A related link or an index is read for nothing else, whatever the map. `review` lists a related link after the record's quoted holdings, unless the map doesn't name 856 at all, since then no 856 is read. A record that only has indexes has no holdings.

### Titles and journals
- An ISSN links nothing if its check digit is wrong, or it's 0000-0000, or it has words after it, as in "1111-1119 (Print)".
- A record belongs to the title of its first ISSN. But one with no ISSN of its own doesn't, if that's another record's own ISSN, and also belongs to a journal that it says it ran alongside.
- Two ISSNs with a plain title change between them are never one title, even if only the format changed, and a format that they share goes with the later one.
- A title change with any indicator that the map doesn't list is taken for a merger, split or absorption, and `review` quotes it. Two ISSNs that one record names on the same side of such changes are never one title, unless one's record gives the other as its format. If neither is later, a format that they share goes with the first record that names it.
- A title goes by the shortest name in its records, and a journal by its latest title's. If a title changed back to its old ISSN, either may be taken for the latest.
- A title keeps its ISSN through a change if a record's plain change names its own first ISSN. The old and new titles are then one title, and `review` lists the change. Whether a title's records differ in name is judged as `find` compares names, so "TIDES." is "Tides" but "Tides (Online)" isn't. Holdings records and records with no name don't count.

### Holdings records
- An id has to match exactly, once its spaces are tidied as every field's are. A blank one matches nothing. A record with several 004s matches by any of them, and `review` lists each that matches nothing.
- A holdings record's title changes are never followed. `review` only lists them if it has no parent, and then only those that couldn't be followed anyway.
- A tied record's holdings come straight after its parent's own, in the order read, and before those of the title's next record. Its name is ignored, even by `review`, which heads it with its own position and id and its parent's name.
- A parent's embargo or note that has another tag than the statement's is quoted after the holdings record's own. A holding with an embargo from each record has more than one, and is quoted. The parent's other embargoes, and its links' notes, only reach a statement that may be online. Nothing else passes between records, in either direction.
- If several titles match, the record's indexes are listed under each, and it takes no embargo or note from any. `review` lists the record once, with no name.
- `review` doesn't say that a holdings record with a match has no ISSN, or that any record that it matches has no holdings.

### Statements
- A number from 1600 to 2999 with no caption is a year. A semicolon breaks a run, as a comma does. A closing one isn't ignored after "to", which is read as a dash.
- A statement is quoted if it has a one-digit number, a comma and a three-digit number with no space between, as in "v.1-1,200". "v.98,100-105" and "v.1, 200" are lists.
- Seasons, new series, issues with no volume, and a volume with a month but no issue are all quoted. So is "v.1:no.2-20" if its dates span three years or more, since the 20 may be a volume.
- If there are several reasons to quote a holding, `review` gives the first of these: an unpublished 863, its coding or wording, a note, another field's remark, its embargo, several matching titles, no year after a restart, and an online place.

### Coded holdings
- An 863 uses the 853 whose `$8` is what comes before the period in its own. Captions may be in any case. Its `$p`, `$t` and `$w` are ignored, and so is a `$j (season)` beside an issue. An 863 with only `$i`, or `$i` and `$j`, spells dates alone.
- A coding isn't understood if its `$8`, or a value or caption that it uses, is blank or repeated, if only some values are open, if a volume or an issue has a slash, if a month isn't from 1 to 12, or if a year would be read as a volume.
- Counted 863s that share a record, an 853 and a place's name are one holding, listed where the first is, with their runs joined as in a summary. Each is counted or quoted by itself first.

### Places
- A holding is at the place field before it. If a record lists its places together, it's at "A or B". A note with no statement is quoted, and so is a link with none.
- A place is online if its first mapped value is one of the map's `online_places`. README.md's three rules for such places have these details.
  - It needs no statement whether the 856 is counted or quoted.
  - An embargo that isn't understood has a statement there quoted, but one of no length doesn't, nor does one that equals the statement's own. An 856 is never quoted for being there.
  - A statement that's put at the shelf is there alone, and no place is then quoted for lacking one. It isn't put there if the record has a second shelf, even after the statement. Each 863 is a statement.

### Remarks
- No note is harmless, since "Shelved downstairs" can't be told from "v.3 lost". How far a remark reaches among its record's ranges of that kind depends on its field, and it reaches none if each field names its own place, as links do.
  - An unreadable statement in a field with a word for a gap, such as "Lacks v.3", reaches all of them, at any place. So does a field with a note and no statement.
  - A readable statement with a note reaches the ranges at its place that it may overlap, as well as those that the note's numbers do.
  - Any other goes by its numbers, as README.md says. A range with no dates may overlap any year. A year straight after "no" or "issues", with no period, is a year, as in "No 1964 issues came", since taking it for an issue's number would make 1964 Available. "no.1964" and "issue 1964" are issues.
  - An unreadable or unpublished 863 is the remark that it spells. If it spells nothing, it's about the volumes or years in its `$a`, or in its `$i` if it has no `$a`, and `1962/63` is then about both years. Either way, an unpublished `6-` is about all later ones too, and an unreadable `6-` is only about v.6, as it is in an 866.

### Embargoes
- An embargo in years, such as "1 year" or "P1Y", rolls, and isn't counted in calendar years. An embargo of 0 days, months or years is no embargo. Today's date is UTC's.
- A holding with an embargo is quoted if it ends at a volume with no year.
- A month is uncertain while only part of it is past the embargo.

### Summaries and gaps in `coverage`
- Titles share one summary only if each has holdings, the oldest's span three years, and their dated volumes show that the numbering went on. Otherwise each has its own.
- A summary leaves out a holding's last volume if the embargo falls in that volume's year, though `find` finds its months that are past the embargo, and they aren't called a gap.
- If a run's first volume may itself be under embargo, the summary says "any issues from v.19 on that came out by June 2026". Such a run is left out of just the summary and its gaps if another counted run of those titles starts at the same volume, dated after the months that are past the embargo. If the other starts at a later issue, as `v.5:no.7(2026:July)-` does beside `v.5-`, a whole calendar year has to lie between those months and its date, since the earlier issues may be past the embargo.
- "v.5 no.12" isn't known to be followed by v.6, nor "v.5 (1954)" by "1955", nor "v.10 (1939)" by "v.11 (1946)". Each is a possible gap.
- Where titles are stated apart, one that's both earlier and later than another calls each of its gaps a possible gap, since the other may fill it. For any other title, an earlier or later title's run can't fill a gap if it's dated outside the gap, or is numbered outside it and its dates don't say otherwise, or is under embargo for all of it.
- A gap isn't named if another run may fill it, as years may fill a gap in undated volumes. If there's no telling which of two runs borders a gap, that side is given as a date.

### Lines in `coverage`
- Holdings share a line if their format and place print exactly alike, whichever of the title's records they're in. It's where the first of them is, with their runs joined as in a summary. A holding that's alone on its line keeps its runs as recorded.
- A line's runs aren't cut at its embargo, which is named after them. "12 months" and "1 year" are one embargo, worded as the first holding has it.
- If a place's holdings have different embargoes, or only some have one, its line takes the first of these (or none) that suits them all. A holding suits another embargo if it ends at a date that's wholly past both that one and its own today.

### Answers from `find`
- An open run includes every later volume, even one that's cited with no year, so `--volume 9999` is available in "v.1-". An issue dated after this month is available only in a run that ends at a dated issue, and is otherwise uncertain, since it may have come early.
- An issue is available under another title only if the cited date is clear of that run's end nearest the change. Otherwise it's uncertain.
- A replaced title's open run only counts for citations of that title. Even a later title's unpublished 863 ends it.
- Titles with the name asked for share an answer only if they're all earlier or later titles of one another, and their answers give every holding the same verdict and quote the same ones. A holding that an answer doesn't name counts as Not held there. Otherwise `find` prints a warning and each answer.
