# Reviews

Of the bugs below, only 5 and 6 of the second review are still open. README.md gives the limits that remain of the others.

## 2027-01-08, at 80c0ece

Six bugs, each seen in the built program with sample/map.json and `--today 2027-01-08`. Below, `|` separates a record's fields, and `785/4` is a 785 with second indicator 4. Alpha is `022 $a 1111-1119 | 245 $a Alpha`, and Beta is `022 $a 2222-2227 | 245 $a Beta`.

### What I tried
- Rules that meet: remarks beside split ranges, coded against written holdings, online places with embargoes, title changes with shared ISSNs, archives that reach back, tied records, and each gap that README.md and NOTES.md name.
- 40,000 random records with junk, extreme numbers and tangled links, through all three commands. Nothing panicked.
- One title with 10,000 863s, 30,000 holdings records, 5,000 gaps or 1,000 places, and a catalog in 2,000 files. Each took under 2 s. I didn't repeat README.md's 500,000 records.
- Files that were cut short, empty, doubled, nested, in UTF-16, wrapped in OAI-PMH, piped in or reached through a link, and ones with control characters or an external entity. Each was read or refused properly.

### Bugs, worst first

**1. An embargoed issue is Available at "Print (Internet)".**
- Input: `Alpha | 852 $b Internet | 866 $a v.1(1950)- | 856 $3 v.1(1950)- $e 12 months $u https://a.example`, and `find --journal 1111-1119 --volume 77 --issue 11 --year 2026 --month 11`.
- Right: Under embargo, or at least not Available. The map says that Internet only means "online", and the record's one link is under embargo (rule 3).
- Seen: `Available: Print (Internet): v.1 (1950) onward`, and exit 0. `coverage` says "The library has v.1 (1950) onward", and `review` says "Nothing needs review."
- It's also Available from a holdings record with `852 $b Internet`, an 853, `863 $8 1.1 $a 1- $i 1950-` and `856 $e 12 months $u https://a.example`.

**2. Two journals that ran side by side become one title if they share an online ISSN.**
- Input: `Alpha | 776 $x 3333-3335 | 785/4 $t Beta $x 2222-2227 | 852 $b Main | 866 $a v.1(1950)-v.20(1969)` and `Beta | 776 $x 3333-3335 | 780/5 $t Alpha $x 1111-1119 | 852 $b Main | 866 $a v.1(1950)-v.4(1953), v.15(1964)-`. So Beta absorbed Alpha. Then `find --journal 2222-2227 --volume 8 --year 1957`.
- Right: Not held, and a gap in Beta between v.4 and v.15, as without the 776s. NOTES.md says that absorptions aren't followed, and that two ISSNs with a title change between them are never one title (rules 1, 2 and 11).
- Seen: `Available: Print (Main): v.1 (1950) to v.20 (1969)`, which is Alpha's run, with no note of another title. `coverage` has one title, Beta, with "v.1 (1950) onward" and no gap. `review` says that the two are "Not linked".
- A merger (785/7) does the same. So do the two parts of a split (780/1), where a part with no holdings is Available from the other's.

**3. `coverage` names a gap that a later title's archive fills.**
- Input: `Alpha | 785/0 $t Beta $x 2222-2227 | 852 $b Main | 866 $a v.1(1950), v.5(1954)-v.20(1969)` and `Beta | 856 $3 v.1(1950)- $u https://b.example`.
- Right: no gap, or at most a possible one. Rule 6 says that a named gap never turns me away from an issue that can be read, and `find --journal 1111-1119 --volume 3 --year 1952` says Available, online.
- Seen: "Gap between v.1 (1950) and v.5 (1954)." under Alpha.
- It's the same if Alpha's volumes have no years (`v.1-2, v.5-20`), or if a title between the two has no holdings. With `v.1(1950)-v.2(1951), v.5(1954)-v.20(1969)`, no gap is named.

**4. A volume that the record says is lacking is Available, if the remark names it after a date.**
- Input: `Alpha | 852 $b Main | 866 $a v.1(1950)-v.10(1959) $z Lacks v.3(1952),15(1964) | 866 $a v.11(1960)-v.20(1969)`, and `find --journal 1111-1119 --volume 15 --year 1964`.
- Right: Uncertain, with both ranges quoted. NOTES.md says that a note or an unreadable statement stops the ranges at its place that may share a volume or year with it.
- Seen: `Available: Print (Main): v.11 (1960) to v.20 (1969)`, and exit 0, with the note quoted below it. The summary has v.11 to v.20.
- Beside the same two ranges, a third 866 fails in the same way with `v.3(1952),15(1964) never received`, `v.8(1957)-15(1964) discarded` (ask for v.12) or `v.3 and 1965 never received` (ask for 1965). With `v.3(1952),v.15(1964) never received`, it's Uncertain.

**5. A remark about a volume from v.1600 on doesn't stop its range.**
- Input: `Alpha | 852 $b Main | 866 $a v.1590(2002)-v.1800(2010) | 866 $a v.1700 never received`, and `find --journal 1111-1119 --volume 1700`. Some real journals have such volumes.
- Right: Uncertain, as it is for v.1599, and for the coded `863 $a 1700 $z never received`. NOTES.md only takes such a number for a year if it has no caption.
- Seen: Available, and exit 0, with the remark quoted below it.

**6. A coded remark about "1962-70" doesn't stop the range that has 1962.** The last ticket's closing note suspected this.
- Input: `Alpha | 852 $b Main | 853 $8 1 $a v. $i (year) | 863 $8 1.1 $a 1-30 $i 1950-1979 | 863 $8 1.2 $i 1962-70 $z never received`, and `find --journal 1111-1119 --year 1962`.
- Right: Uncertain, as it is for `866 $a v.1(1950)-v.30(1979) | 866 $a 1962-70 $z never received` (rule 10).
- Seen: Available, and exit 0, with the remark quoted below it.

### For the owner to decide
I saw each of these too. They're documented or may be deliberate, but could mislead a student.

1. **Should a holdings record with its own ISSN take its parent's embargo?** With the embargo mapped to `506$a`, a parent's `12 months` closes November 2026 in a tied `856 $3 1950-`. Add the parent's ISSN to the holdings record, and that month is Available.
2. **Should a deleted parent's id match another journal?** If a deleted Alpha and a live Beta both have id 7, the holdings with `004 7` are Available as Beta's. `review` doesn't mention them.
3. **Should "Lacks v.3" reach other records or links at the same place?** In a parent, it doesn't stop a tied record's `v.1-10` at Main. In an 856, it doesn't stop another with the same address. Both times v.3 is Available.
4. **Should a remark's short year count?** `1962/63 never received` leaves `1963-1970` counted, and `1962-70 never received` leaves `1965-1979` counted.
5. **Should runs be joined where the numbering may have started again?** `v.1-10` and `v.1(1980)-v.3(1982), v.8(1987)-v.9(1988)`, both at Main, print as just "v.1 to v.10", and v.5 (1984) is Available. Even where a title change that keeps its ISSN is recorded, an old `v.1(1950)-` swallows a new `v.8(1967)-v.12(1971)`.
6. **Should a replaced title's open run be printed as open?** Alpha's `v.1(1950)-` is "v.1 (1950) onward" though Beta replaced it, and it's Available for any year before Beta's holdings begin.
7. **Should a gap that may not be one be called possible?** "Gap between v.3 and v.8" is printed though a quoted `v.4-7 $z bound` fills it. So is "Gap between v.5 no.60 (1954) and v.6 no.61 (1955)", for a complete set whose issues are numbered straight through.
8. **Should doubtful readings give Not held?** `v.1-20 (1950)` is taken to end in 1950, so v.5 (1954) is Not held. `v.1:no.2-20` is taken as part of v.1, so v.5 is Not held. And v.9 (1960), cited with a wrong year, is Not held in `v.1(1950)-v.10(1959)`.
9. **Should a place that only has an index blur the others?** `852 $b Main | 866 $a v.1-10 | 852 $b Reference | 868 $a v.1-20 | 852 $b Annex | 866 $a v.11-20` prints "Print (Main or Reference or Annex): v.1 to v.20".
10. **Is a second line right for a second embargo?** This is NOTES.md's open question. One place's `1950-` (12 months) and `1990-` (6 months) get two lines. Both are true, but the ticket asks for one.

## 2027-01-08, a second review, at ff19923

Six more bugs, seen and written in the same way as those above. The code hasn't changed, so those are still open too.

### What I tried
- Titles with no ISSN of their own or no name, title changes recorded in only one format, print and online places in one record, and remarks in everyday words.
- Looking titles up in other scripts and with catalogers' punctuation, statements in other styles, and maps with mistakes.
- 3,000 random journals with print and online records for two or three titles, in five orders. The order never changed which holdings shared a title.
- 500,000 records, half of them tied and coded (176 MB), took 55 s and 1.1 GB. A 2.3 GB file took 18 s and 4.4 GB. 15,000 records with one ISSN, or 20,000 titles with one name, took 2 s. One record with 5,000 852s and 5,000 866s took up to 14 s, against 2 s for 2,000.

### Bugs, worst first

**1. An old title with no ISSN of its own fills its successor's gap, if it names their shared online ISSN.**
- Input: `245 $a Alpha | 776 $x 3333-3335 | 785/0 $t Beta $x 2222-2227 | 852 $b Main | 866 $a v.1-20` and `022 $a 3333-3335 | 245 $a Beta | 776 $x 2222-2227 | 856 $3 v.1(1970)-v.4(1973), v.15(1984)- $u https://b.example`. Then `find --journal 3333-3335 --volume 8 --year 1977`.
- Right: not Available, and a gap in Beta between v.4 and v.15, as when Alpha has an 022. The change to a new ISSN is recorded, and NOTES.md says that a shared format goes with the later title (rules 1, 2 and 11).
- Seen: `Available: Print (Main): v.1 to v.20`, which is Alpha's run, and exit 0. `coverage` never names Alpha. It has "As Beta (ISSN 3333-3335)" with "v.1 onward" and no gap, and "As Beta (ISSN 2222-2227)" with no holdings. `review` says "Nothing needs review."
- `find` and `coverage` do the same if Alpha has `022 $a 1111-1119 (Print)`.

**2. A title change that keeps its print ISSN closes a gap, if it's the online record that gives the change.**
- Input: `Alpha | 852 $b Main | 866 $a v.1-10`, `022 $a 1111-1119 | 245 $a Beta | 852 $b Main | 866 $a v.1(1970)-v.2(1971), v.8(1977)-` and `022 $a 3333-3335 | 245 $a Beta | 776 $x 1111-1119 | 780/0 $t Alpha $x 1111-1119 | 856 $3 v.28(1997)- $u https://b.example`. Then `find --journal 1111-1119 --volume 4 --year 1973`.
- Right: Uncertain, with `v.1-10` quoted and Beta's gap named, as when the 780 has `$x 3333-3335` (rules 1 and 2). A plain title change names the kept ISSN, so this isn't among the restarts that README.md says go unseen.
- Seen: `Available: Print (Main): v.1 to v.10`, as Beta's, and exit 0. `coverage` has "Print (Main): v.1 onward" and no gap. `review` says "Nothing needs review."

**3. A remark in everyday words doesn't stop the range that has the volume or year it names.** This is akin to bug 4 above, but no date comes first.
- Input: `Alpha | 852 $b Main | 866 $a v.11(1960)-v.20(1969) | 866 $a 2 issues of 1964 never received`, and `find --journal 1111-1119 --volume 15 --year 1964`.
- Right: Uncertain, as with `v.15 never received` or `Jan. 3, 1964 never received`. NOTES.md says that an unreadable statement stops the ranges at its place that may share a volume or year with it.
- Seen: Available, and exit 0, with the remark quoted below it.
- It's the same with `3 Jan. 1964`, `v.[15]`, `v.3 through 15` or `v.3—15` before "never received", and with `Bd.15 fehlt`. So is v.15 in `866 $a v.1-10 $z Lacks v.3:no.2, 15:no.1 | 866 $a v.11-20`.

**4. A record with a shelf and `852 $b Internet`, listed together, is never Not held or Under embargo.**
- Input: `Alpha | 852 $b Main | 852 $b Internet | 866 $a v.1(1950)-v.20(1969) | 856 $3 v.48(1997)- $e 12 months $u https://a.example`, and `find --journal 1111-1119 --volume 30 --year 1979`.
- Right: Not held, with the print at Main, as when the 866 comes between the 852s. The map says that Internet only means "online", so there's one shelf and one statement for it.
- Seen: Uncertain, with `Ask a librarian: Print (Main), not interpreted: "852 $b Main"`. The embargoed v.77 (November 2026) is headed Uncertain too. `coverage` puts the print at "Print (Main or Internet)", and `review` says that Main "doesn't say what's held".
- With the two 852s swapped, the verdicts are right, but the print is at "Print (Internet or Main)".

**5. `find` says that no journal has a title that's given exactly.**
- Input: `022 $a 1111-1119 | 245 $a Annual report ... | 866 $a v.1-10`, and `find --journal "Annual report ..." --volume 3`.
- Right: Available, since that's the whole title (rule 6).
- Seen: `No journal has the ISSN or title "Annual report ...".`, with no similar title, and exit 1.
- It's the same for "ジャーナル" and "한국 학보", typed as usual, if the record has them decomposed (NFD). Decomposed French, Greek and Russian titles are found.
- It's also the same for "The Lancet", if the record has MARC's non-sorting marks, U+0098 and U+009C, around "The ". `coverage` prints each mark as a replacement character.

**6. A title that the records name is "[Untitled]" and can't be found, depending on their order.**
- Input: `Alpha | 785/0 $x 2222-2227 | 866 $a v.1(1950)-v.20(1969)`, and then `022 $a 4444-4443 | 245 $a Gamma | 780/0 $t Beta $x 2222-2227 | 856 $3 v.1(1950)- $u https://g.example`. Then `find --journal Beta --volume 25 --year 1974`.
- Right: Available under the title Gamma, as it is with the two records swapped.
- Seen: `No journal has the ISSN or title "Beta".`, and "As [Untitled] (ISSN 2222-2227)" in `coverage`.
- The name in `785/0 $t Beta $x 2222-2227` is lost too if Beta's only record has an 022 and holdings but no 245.

### For the owner to decide
I saw each of these too.

1. **Should a remark that names no volume, or only one end, stop a range?** `866 $a v.1(1950)- | 866 $a Current 2 years only` makes v.15 (1964) Available. So does `v.11(1960)-v.20(1969)` beside `Before v.25 discarded` or `v.5 and later discarded`. The remark is quoted below.
2. **Should an old title's online record go to the new title, if the online ISSN was kept?** Alpha is continued by `022 $a 2222-2227 | 245 $a Beta journal | 776 $x 3333-3335`. Then `022 $a 3333-3335 | 245 $a Alpha | 776 $x 1111-1119 | 856 $3 v.1-20` fills the new title's gap. Both titles print as "Alpha", the shorter name.
3. **Should a journal be headed "[Untitled]" when an earlier title has a name?** It is if its successor has no record, and the 785 has no `$t` or the map leaves out that optional `title`.
4. **Should `find` warn when a link wasn't followed?** It says a bare Not held if the volume is in a record with `022 $a 1111-1119 (Print)`, or under a later title whose 785 has no ISSN.
5. **Should a quoted holding end a replaced title's open run?** Alpha has `v.1(1950)-`, and its successor has `v.21(1970)-v.30(1979)`, so Alpha's v.51 (2000) is Uncertain. Add `$z Cancelled` to the successor's, and it's Available.
6. **Should a list that goes backwards be counted?** `v.12(1990),3-` probably means from issue 3 of v.12. It's read as "v.3 onward", so v.5 is Available, and `review` says nothing.
7. **Should an embargo that's slightly out of place be missed?** November 2026 is Available if `$e 12 months` is in an 856 of its own, with no address, or if the map says `856$E`. In the second case nothing shows the embargo.
8. **Should a record with two ids match by either?** With `"id": "035$a"`, a parent with two 035s matches neither, and its tied volumes are Not held. `review` says that no record has the id.
