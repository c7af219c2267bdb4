#!/usr/bin/env python3
"""Runs the built program on separate, coded holdings. JOURNALS sets the size, at three records each."""
import os
from pathlib import Path

from helpers import run, write_records

JOURNALS = int(os.environ.get("JOURNALS", 4000))
ITEMS = int(os.environ.get("ITEMS", 1000))
FILES = ["holdings.xml", "journals.xml"]
MAP = """{
  "id": "001",
  "belongs_to": "004",
  "title": "245$a",
  "issns": [],
  "holdings": [
    {"format": "Print", "statement": "866$a", "place": "852$b", "coded": {"captions": "853", "values": "863"}},
    {"format": "Online", "statement": "856$3", "embargo": "506$a"}
  ]
}"""


def shelf(place, volumes):
    values = (f"863 $8 1.{index + 1} $a {volume}" for index, volume in enumerate(volumes))
    return " | ".join([f"852 $b {place}", *values])


captions = "853 $8 1 $a v."
journals, holdings = [], []
for number in range(JOURNALS):
    journals.append(f"001 b{number} | 245 $a Bulletin {number} | 506 $a 1 year")
    holdings.append(f"004 b{number} | {captions} | {shelf('Main', ['1-7', 8, '11-20'])}")
    holdings.append(f"004 b{number} | 856 $3 v.21(1970)-")

# One record has a field for each of its many volumes.
journals.append("001 lectures | 245 $a Lecture notes")
holdings.append(f"004 lectures | {captions} | {shelf('Main', range(1, ITEMS))} | {shelf('Annex', [ITEMS])}")

# One journal has a record for each volume, and they alternate between two places.
journals.append("001 reports | 245 $a Reports")
for volume in range(1, ITEMS + 1):
    holdings.append(f"004 reports | 852 $b {'Annex' if volume % 2 else 'Store'} | 866 $a v.{volume}")

Path("map.json").write_text(MAP)
write_records("journals.xml", journals)
write_records("holdings.xml", holdings)

coverage = run("coverage", *FILES)
assert coverage.count("The library has v.1 to v.8; ") == JOURNALS
assert f"The library has v.1 to v.{ITEMS}." in coverage
for place, first in [("Annex", 1), ("Store", 2)]:
    volumes = "; ".join(f"v.{volume}" for volume in range(first, ITEMS + 1, 2))
    assert f"  Print ({place}): {volumes}\n" in coverage
assert run("review", *FILES).count("It has no valid ISSN") == JOURNALS + 2
answer = run("find", "--journal", "Bulletin 0", "--volume", "30", "--year", "1979", *FILES)
assert "  Available: Online: v.21 (1970) onward, except the most recent 1 year" in answer
