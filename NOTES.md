# Notes

## Open questions
- **Is the 1964 in "No 1964 issues came" or "Issues 1964 never received" an issue's number?** It comes straight after a word that can be a caption, but reading it so would make 1964 Available, against rule 1. So a year straight after "no" or "issues", with no period, is a year. "no.1964" and "issue 1964" are issues.
- **Does `v.5:no.7(2026:July)-` show that `v.5-`, open until June 2026, has nothing to read?** It starts at the same volume, after the open months, but no.1 to no.6 may be open, and leaving them out would break rules 2 and 6. So a run that starts at a later issue only has the other left out if a whole calendar year lies between the open months and its date.
- **What if two journals that ran side by side have the same ISSN in their 022s?** Rule 15 would part them, but only their names could say which of that ISSN's records are whose. They stay one title, and `review` quotes the merger, split or absorption.

## Rules that must always hold
1. I'm told that an issue is available only if some holding includes it.
2. Combining holdings never closes a real gap, and never loses an issue that the library has.
3. I'm never sent to online access for an issue that's still under its embargo.
4. Two journals are never joined because their titles are alike. Only ISSNs join records, except that an id ties a holdings record to its parent.
5. A holding that can't be interpreted is never guessed at or dropped. It's quoted for a librarian.
6. I'm never turned away from an issue that can be read, whether by "Not held", by "Under embargo" or by a named gap.
7. A deleted record or a related link never makes an issue Available, and never closes a gap.
8. Whatever is left out of the count is shown to a librarian, except an online place that says nothing more.
9. A holdings record never makes an issue available in any journal but its parent's, and never joins two journals.
10. Coded holdings offer exactly the issues that they would if written out.
11. In `coverage`, every counted holding's issues are on a line for its own place, under its own title.
12. A line never shows an issue that its place doesn't have.
13. A statement at an online place never gets me past its record's embargo.
14. A number in a remark that isn't understood never leaves a range at its place counted.
15. Journals that a record says ran side by side are never one title.

## Other rules
- The map is the JSON file in README.md, and one without `online_places` names no such place. MARC has no standard subfield for an embargo's length, so the sample's `856$e` is a local choice.
- An ISSN links nothing if its check digit is wrong, or it's 0000-0000, or it has words after it, as in "1111-1119 (Print)".
- A record is deleted if its leader's sixth character, counting blanks, is `d`. `coverage` and `find` ignore all of it, even its ISSNs and title changes. It cancels no other record, and keeps its number in the file. `review` only says that it's deleted.
- An 856 with second indicator 2 is a related link. Whatever the map, `coverage` and `find` ignore it. `review` lists it after the record's quoted holdings, unless the map doesn't name 856 at all, since then no 856 is read.
- A record belongs to the title of its first ISSN. Two ISSNs with a title change between them are never one title, even if only the format changed, and a format that they share goes with the later one.
- If a record has a plain title change that names its own (first) ISSN, the old and new titles are one title, which may have started again at v.1. So each holding in that title's records is quoted if one of its runs starts or ends at a volume with no year. `review` lists the change too.
- If a plain change links two ISSNs that any one record gives as formats of one title, each of the two titles whose own records differ in name has its undated holdings quoted in the same way. Names are compared as `find` compares them, so "TIDES." is "Tides" but "Tides (Online)" isn't. Holdings records and records with no name don't count.
- Mergers, splits and absorptions aren't followed, since such journals ran side by side. The sample's map leaves out their indicators, and `review` quotes them. Any indicator that the map doesn't list is taken for one.
- Two ISSNs with such a change between them are never one title, and a format that they share goes with the later one. Nor are two that one record names on the same side of such changes, unless one's record gives the other as its format. If neither is later, a shared format goes with the first record that names it.
- A record with no ISSN of its own doesn't take its first ISSN's title if that's another record's own ISSN, and also belongs to a journal that it says it ran alongside.
- A title goes by the shortest name in its records, and a journal by its latest title's. If a title changed back to its old ISSN, either may be taken for the latest.
- In a statement, a number from 1600 to 2999 with no caption is a year. Issues count from 1. A semicolon breaks a run, as a comma does. One closing comma or semicolon is ignored, except after a dash or "to".
- A statement is quoted if it has a one-digit number, a comma and a three-digit number with no space between, as in "v.1-1,200". "v.98,100-105" and "v.1, 200" are lists.
- Seasons, new series, issues with no volume, and a volume with a month but no issue are all quoted. So is "v.1:no.2-20" if its dates span three years or more, since the 20 may be a volume.
- No note is harmless, since "Shelved downstairs" can't be told from "v.3 lost". Any note that the map names has its holding quoted.
- A field such as "Lacks v.3", or one with a note and no statement, has the record's other ranges of that kind quoted too, unless each field names its own place, as links do. A readable statement with a note does that to the ranges at its own place that it may overlap.
- Any other note or unreadable statement is a remark, again unless each field names its own place. A number in it is understood only straight after a volume or issue caption, or else as a year from 1600 to 2999. If any isn't, as in "v.3-5" or "1962/63", every range at that place in the record is quoted. Otherwise those are quoted that may overlap the span of its volumes, or the span of its years. A range with no dates may overlap any year.
- A holding is at the place field before it. If a record lists its places together, it's at "A or B". A place or a note with no statement is quoted, like a link with none.
- But a place with no statement isn't quoted if its first mapped value is one of the map's `online_places`, whatever the case, it has no note, and its record has an 856 that's counted or quoted as a holding.
- If one shelf and online places are listed together before a record's only statement besides 856s, and one of its 856s is counted, that statement is at the shelf alone, and no place is quoted for lacking one. That isn't so if the record has a second shelf, even after the statement. Each 863 is a statement.
- A statement, other than an 856, that is or may be at an online place is quoted if its record or parent has an embargo that it doesn't take, or a link with a note. An embargo that isn't understood counts, but one of no length doesn't, nor does one that equals the statement's own. Any other reason for quoting it comes first.
- "v.5 no.12" isn't known to be followed by v.6, nor "v.5 (1954)" by "1955", nor "v.10 (1939)" by "v.11 (1946)". Each is a possible gap.
- Where titles are stated apart, one that's both earlier and later than another calls each of its gaps a possible gap, since the other may fill it. Any other title does that if a counted run of an earlier or later title may fill any of the gap. A run can't if it's dated outside the gap, or is numbered outside it and its dates don't say otherwise, or is under embargo for all of it.
- A gap isn't named if another run may fill it, as years may fill a gap in undated volumes. If there's no telling which of two runs borders a gap, that side is given as a date.
- An embargo in years, such as "1 year" or "P1Y", rolls. It isn't counted in calendar years.
- An embargo of 0 days, months or years is no embargo.
- A month is open once all of it is past the embargo, and uncertain while only part of it is. A summary leaves out a holding's last volume if the embargo falls in that volume's year, though `find` still finds its open months, and they aren't called a gap.
- If a run's first volume may itself be under embargo, the summary says "any issues from v.19 on that came out by June 2026". Such a run is left out of the summary and its gaps if another counted run of those titles starts at the same volume, dated after its open months. It keeps its place's line, and `find` still uses it.
- A holding with an embargo is quoted if it ends at a volume with no year.
- An open run includes every later volume, even one that's cited with no year, so `--volume 9999` is available in "v.1-". An issue dated after this month is available only in a run that ends at a dated issue, and is otherwise uncertain, since it may have come early. Today's date is UTC's.
- Titles share one summary only if each has holdings, the oldest's span three years, and their dated volumes show that the numbering went on. Otherwise each has its own.
- If the titles with the name asked for are all earlier or later titles of one another, and their answers give every holding the same verdict and quote the same ones, `find` prints only the latest title's answer. A holding that an answer doesn't name counts as Not held there. Otherwise it prints a warning and each answer, and exits with 1.
- An issue is available under another title only if the cited date is clear of that run's end nearest the change. Otherwise it's uncertain.
- A superseded title's open run only counts for citations of that title, up to where a later title's holdings begin. That includes a quoted holding whose statement can be read, even an unpublished 863.
- If any file can't be read, or has a field that's misplaced or in another namespace, nothing is stated, since a partial catalog would show false gaps.
- An index field is read for nothing else, whatever the map. A record that only has indexes has no holdings.

### Lines in `coverage`
- Under each title, the counted holdings whose format and place print exactly alike share a line, whichever records they're in. It's where the first of them is, with their runs joined as in a summary. A holding that's alone on its line keeps its runs as recorded.
- A line's runs aren't cut at its embargo, which is named after them. "12 months" and "1 year" are one embargo, worded as the first holding has it.
- If a place's holdings have different embargoes, or only some have one, its line takes the first of these (or none) that suits them all. A holding suits another embargo if it ends at a date that's wholly past both that one and its own today. If none suits them all, the place has a line for each embargo.

### Holdings records
- A holdings record with no parent doesn't have its title changes followed. `review` only lists those that couldn't be followed anyway.
- An id has to match exactly, once its spaces are tidied as every field's are. A blank one matches nothing. A record with several 004s matches by any of them, and `review` lists each that matches nothing.
- A tied record's holdings come straight after its parent's own, in the order read, and before those of the title's next record.
- A tied record's name and title changes are ignored, even by `review`, which heads it with its own position and id and its parent's name. An ISSN of its own that isn't valid is still listed.
- A parent's embargo or note that has another tag than the statement's applies to its holdings records too, and is quoted after their own. A holding with an embargo from each record has more than one, and is quoted. The parent's other embargoes, and its links' notes, only reach a statement that may be online. Nothing else passes between records, so a parent's place or note with no statement beside it is still quoted.
- If several titles match, the record's holdings are quoted, and its indexes listed, under each. It takes no embargo or note from any, and a holding that's quoted anyway keeps its own reason. `review` lists the record once, with no name.
- `review` doesn't say that a holdings record with a match has no ISSN, or that any record that it matches has no holdings. It does say so of a holdings record that has none.

### Coded holdings
- An 863 uses the 853 whose `$8` is what comes before the period in its own. Captions may be in any case. Its `$p`, `$t` and `$w` are ignored, and so is a `$j (season)` beside an issue.
- A year or a month may be two numbers with a slash, as in `$i 1962/63-1970/71` or `$j 03/04`. The 863 is then counted or quoted as the statement that it spells would be. A slash in a volume or an issue is a coding that isn't understood.
- A coding isn't understood if its `$8`, or a value or caption that it uses, is blank or repeated, if only some values are open, if a month isn't from 1 to 12, or if a year would be read as a volume. An 863 with only `$i`, or `$i` and `$j`, spells dates alone.
- Second indicator 4 is the reason that's given for quoting an 863, whatever else is wrong with it.
- An unreadable or unpublished 863 is the remark that it spells. If it spells nothing, it's about the volumes or years in its `$a`, or in its `$i` if it has no `$a`, and `1962/63` is then about both years. Either way, an unpublished `6-` is about all later ones too, and an unreadable `6-` is only about v.6, as it is in an 866.
- Counted 863s that share a record, an 853 and a place's name are one holding, listed where the first is, with their runs joined as in a summary. Each is counted or quoted by itself first.
