#!/usr/bin/env python3
"""Runs the built program on a large catalog. JOURNALS sets its size, at five records each."""
import os
from pathlib import Path

from helpers import run, write_records

JOURNALS = int(os.environ.get("JOURNALS", 4000))
MAP = """{
  "title": "245$a",
  "issns": ["022$a", "776$x"],
  "later_title": {"issn": "785$x", "second_indicators": ["0"]},
  "holdings": [
    {"format": "Print", "statement": "866$a"},
    {"format": "Online", "statement": "856$3", "embargo": "506$a"}
  ]
}"""


def issn(number):
    digits = f"{number:07}"
    check = -sum((8 - index) * int(digit) for index, digit in enumerate(digits)) % 11
    return digits + "0123456789X"[check]


records = []
for journal in range(JOURNALS):
    old, new, online = (issn(3 * journal + offset) for offset in (1, 2, 3))
    records += [
        f"022 $a {old} | 785 0 $x {new} | 866 $a v.1-8 (1950-1957), v.11-20 (1960-1969)",
        f"022 $a {new} | 866 $a v.21-50 (1970-1999)",
        f"022 $a {new} | 866 $a Scattered issues",
        f"022 $a {online} | 776 $x {new} | 856 $3 1997-2010",
        f"022 $a {online} | 856 $3 2005- | 506 $a 1 year",
    ]

# Every record has the same title, so that only the ISSNs keep the journals apart.
Path("map.json").write_text(MAP)
write_records("catalog.xml", (f"245 $a Bulletin | {record}" for record in records))

statement = "The library has v.1 (1950) to v.8 (1957); v.11 (1960) to December 2025."
assert run("coverage", "catalog.xml").count(statement) == JOURNALS
assert run("review", "catalog.xml").count("Scattered issues") == JOURNALS
answer = run("find", "--journal", issn(3 * JOURNALS), "--year", "1998", "catalog.xml")
assert answer.count("  Available: ") == 2
