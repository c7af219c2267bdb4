# Reviews

## 2027-01-08, at 80c0ece

Six bugs, each seen in the built program with sample/map.json and `--today 2027-01-08`. Below, `|` separates a record's fields, and `785/4` is a 785 with second indicator 4. Alpha is `022 $a 1111-1119 | 245 $a Alpha`, and Beta is `022 $a 2222-2227 | 245 $a Beta`.

### What I tried
- Rules that meet: remarks beside split ranges, coded against written holdings, online places with embargoes, title changes with shared ISSNs, archives that reach back, tied records, and each gap that README.md and NOTES.md name.
- 40,000 random records with junk, extreme numbers and tangled links, through all three commands. Nothing panicked.
- One title with 10,000 863s, 30,000 holdings records, 5,000 gaps or 1,000 places, and a catalog in 2,000 files. Each took under 2 s. I didn't repeat README.md's 500,000 records.
- Files that were cut short, empty, doubled, nested, in UTF-16, wrapped in OAI-PMH, piped in or reached through a link, and ones with control characters or an external entity. Each was read or refused properly.

### Bugs, worst first

**1. An embargoed issue is Available at "Print (Internet)".**
- Input: `Alpha | 852 $b Internet | 866 $a v.1(1950)- | 856 $3 v.1(1950)- $e 12 months $u https://a.example`, and `find --journal 1111-1119 --volume 77 --issue 11 --year 2026 --month 11`.
- Right: Under embargo, or at least not Available. The map says that Internet only means "online", and the record's one link is under embargo (rule 3).
- Seen: `Available: Print (Internet): v.1 (1950) onward`, and exit 0. `coverage` says "The library has v.1 (1950) onward", and `review` says "Nothing needs review."
- It's also Available from a holdings record with `852 $b Internet`, an 853, `863 $8 1.1 $a 1- $i 1950-` and `856 $e 12 months $u https://a.example`.

**2. Two journals that ran side by side become one title if they share an online ISSN.**
- Input: `Alpha | 776 $x 3333-3335 | 785/4 $t Beta $x 2222-2227 | 852 $b Main | 866 $a v.1(1950)-v.20(1969)` and `Beta | 776 $x 3333-3335 | 780/5 $t Alpha $x 1111-1119 | 852 $b Main | 866 $a v.1(1950)-v.4(1953), v.15(1964)-`. So Beta absorbed Alpha. Then `find --journal 2222-2227 --volume 8 --year 1957`.
- Right: Not held, and a gap in Beta between v.4 and v.15, as without the 776s. NOTES.md says that absorptions aren't followed, and that two ISSNs with a title change between them are never one title (rules 1, 2 and 11).
- Seen: `Available: Print (Main): v.1 (1950) to v.20 (1969)`, which is Alpha's run, with no note of another title. `coverage` has one title, Beta, with "v.1 (1950) onward" and no gap. `review` says that the two are "Not linked".
- A merger (785/7) does the same. So do the two parts of a split (780/1), where a part with no holdings is Available from the other's.

**3. `coverage` names a gap that a later title's archive fills.**
- Input: `Alpha | 785/0 $t Beta $x 2222-2227 | 852 $b Main | 866 $a v.1(1950), v.5(1954)-v.20(1969)` and `Beta | 856 $3 v.1(1950)- $u https://b.example`.
- Right: no gap, or at most a possible one. Rule 6 says that a named gap never turns me away from an issue that can be read, and `find --journal 1111-1119 --volume 3 --year 1952` says Available, online.
- Seen: "Gap between v.1 (1950) and v.5 (1954)." under Alpha.
- It's the same if Alpha's volumes have no years (`v.1-2, v.5-20`), or if a title between the two has no holdings. With `v.1(1950)-v.2(1951), v.5(1954)-v.20(1969)`, no gap is named.

**4. A volume that the record says is lacking is Available, if the remark names it after a date.**
- Input: `Alpha | 852 $b Main | 866 $a v.1(1950)-v.10(1959) $z Lacks v.3(1952),15(1964) | 866 $a v.11(1960)-v.20(1969)`, and `find --journal 1111-1119 --volume 15 --year 1964`.
- Right: Uncertain, with both ranges quoted. NOTES.md says that a note or an unreadable statement stops the ranges at its place that may share a volume or year with it.
- Seen: `Available: Print (Main): v.11 (1960) to v.20 (1969)`, and exit 0, with the note quoted below it. The summary has v.11 to v.20.
- Beside the same two ranges, a third 866 fails in the same way with `v.3(1952),15(1964) never received`, `v.8(1957)-15(1964) discarded` (ask for v.12) or `v.3 and 1965 never received` (ask for 1965). With `v.3(1952),v.15(1964) never received`, it's Uncertain.

**5. A remark about a volume from v.1600 on doesn't stop its range.**
- Input: `Alpha | 852 $b Main | 866 $a v.1590(2002)-v.1800(2010) | 866 $a v.1700 never received`, and `find --journal 1111-1119 --volume 1700`. Some real journals have such volumes.
- Right: Uncertain, as it is for v.1599, and for the coded `863 $a 1700 $z never received`. NOTES.md only takes such a number for a year if it has no caption.
- Seen: Available, and exit 0, with the remark quoted below it.

**6. A coded remark about "1962-70" doesn't stop the range that has 1962.** The last ticket's closing note suspected this.
- Input: `Alpha | 852 $b Main | 853 $8 1 $a v. $i (year) | 863 $8 1.1 $a 1-30 $i 1950-1979 | 863 $8 1.2 $i 1962-70 $z never received`, and `find --journal 1111-1119 --year 1962`.
- Right: Uncertain, as it is for `866 $a v.1(1950)-v.30(1979) | 866 $a 1962-70 $z never received` (rule 10).
- Seen: Available, and exit 0, with the remark quoted below it.

### For the owner to decide
I saw each of these too. They're documented or may be deliberate, but could mislead a student.

1. **Should a holdings record with its own ISSN take its parent's embargo?** With the embargo mapped to `506$a`, a parent's `12 months` closes November 2026 in a tied `856 $3 1950-`. Add the parent's ISSN to the holdings record, and that month is Available.
2. **Should a deleted parent's id match another journal?** If a deleted Alpha and a live Beta both have id 7, the holdings with `004 7` are Available as Beta's. `review` doesn't mention them.
3. **Should "Lacks v.3" reach other records or links at the same place?** In a parent, it doesn't stop a tied record's `v.1-10` at Main. In an 856, it doesn't stop another with the same address. Both times v.3 is Available.
4. **Should a remark's short year count?** `1962/63 never received` leaves `1963-1970` counted, and `1962-70 never received` leaves `1965-1979` counted.
5. **Should runs be joined where the numbering may have started again?** `v.1-10` and `v.1(1980)-v.3(1982), v.8(1987)-v.9(1988)`, both at Main, print as just "v.1 to v.10", and v.5 (1984) is Available. Even where a title change that keeps its ISSN is recorded, an old `v.1(1950)-` swallows a new `v.8(1967)-v.12(1971)`.
6. **Should a replaced title's open run be printed as open?** Alpha's `v.1(1950)-` is "v.1 (1950) onward" though Beta replaced it, and it's Available for any year before Beta's holdings begin.
7. **Should a gap that may not be one be called possible?** "Gap between v.3 and v.8" is printed though a quoted `v.4-7 $z bound` fills it. So is "Gap between v.5 no.60 (1954) and v.6 no.61 (1955)", for a complete set whose issues are numbered straight through.
8. **Should doubtful readings give Not held?** `v.1-20 (1950)` is taken to end in 1950, so v.5 (1954) is Not held. `v.1:no.2-20` is taken as part of v.1, so v.5 is Not held. And v.9 (1960), cited with a wrong year, is Not held in `v.1(1950)-v.10(1959)`.
9. **Should a place that only has an index blur the others?** `852 $b Main | 866 $a v.1-10 | 852 $b Reference | 868 $a v.1-20 | 852 $b Annex | 866 $a v.11-20` prints "Print (Main or Reference or Annex): v.1 to v.20".
10. **Is a second line right for a second embargo?** This is NOTES.md's open question. One place's `1950-` (12 months) and `1990-` (6 months) get two lines. Both are true, but the ticket asks for one.
