#!/usr/bin/env python3
"""Runs the built program on separate, coded holdings. JOURNALS sets the size, at three records each."""
import os
import subprocess
from pathlib import Path

JOURNALS = int(os.environ.get("JOURNALS", 4000))
ITEMS = int(os.environ.get("ITEMS", 1000))
MAP = """{
  "id": "001",
  "belongs_to": "004",
  "title": "245$a",
  "issns": [],
  "holdings": [
    {"format": "Print", "statement": "866$a", "place": "852$b", "coded": {"captions": "853", "values": "863"}},
    {"format": "Online", "statement": "856$3", "embargo": "506$a"}
  ]
}"""


def field(tag, subfields):
    parts = (f'<subfield code="{code}">{value}</subfield>' for code, value in subfields.items())
    return f'<datafield tag="{tag}">{"".join(parts)}</datafield>'


def record(tag, number, *fields):
    return f'<record><controlfield tag="{tag}">b{number}</controlfield>{"".join(fields)}</record>\n'


def shelf(place, volumes):
    values = (field("863", {"8": f"1.{index + 1}", "a": volume}) for index, volume in enumerate(volumes))
    return field("852", {"b": place}) + "".join(values)


def run(*arguments):
    options = ["--map", "map.json", "--today", "2027-01-08", "holdings.xml", "journals.xml"]
    command = [os.environ["PROGRAM"], *arguments, *options]
    return subprocess.run(command, check=True, stdout=subprocess.PIPE, text=True).stdout


captions = field("853", {"8": 1, "a": "v."})
journals, holdings = [], []
for number in range(JOURNALS):
    journals.append(record("001", number, field("245", {"a": f"Bulletin {number}"}), field("506", {"a": "1 year"})))
    holdings.append(record("004", number, captions, shelf("Main", ["1-7", 8, "11-20"])))
    holdings.append(record("004", number, field("856", {"3": "v.21(1970)-"})))

# One record has a field for each of its many volumes.
journals.append(record("001", JOURNALS, field("245", {"a": "Lecture notes"})))
holdings.append(record("004", JOURNALS, captions, shelf("Main", range(1, ITEMS)), shelf("Annex", [ITEMS])))

# One journal has a record for each volume, and they alternate between two places.
journals.append(record("001", JOURNALS + 1, field("245", {"a": "Reports"})))
for volume in range(1, ITEMS + 1):
    place = field("852", {"b": "Annex" if volume % 2 else "Store"})
    holdings.append(record("004", JOURNALS + 1, place, field("866", {"a": f"v.{volume}"})))

Path("map.json").write_text(MAP)
Path("journals.xml").write_text(f"<collection>{''.join(journals)}</collection>")
Path("holdings.xml").write_text(f"<collection>{''.join(holdings)}</collection>")

coverage = run("coverage")
assert coverage.count("The library has v.1 to v.8; ") == JOURNALS
assert f"The library has v.1 to v.{ITEMS}." in coverage
for place, first in [("Annex", 1), ("Store", 2)]:
    volumes = "; ".join(f"v.{volume}" for volume in range(first, ITEMS + 1, 2))
    assert f"  Print ({place}): {volumes}\n" in coverage
assert run("review").count("It has no valid ISSN") == JOURNALS + 2
answer = run("find", "--journal", "Bulletin 0", "--volume", "30", "--year", "1979")
assert "  Available: Online: v.21 (1970) onward, except the most recent 1 year" in answer
