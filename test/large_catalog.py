#!/usr/bin/env python3
"""Runs the built program on a large catalog. JOURNALS sets its size, at five records each."""
import os
import subprocess
from pathlib import Path

JOURNALS = int(os.environ.get("JOURNALS", 4000))
MAP = """{
  "title": "245$a",
  "issns": ["022$a", "776$x"],
  "later_title": {"issn": "785$x", "second_indicators": ["0"]},
  "holdings": [
    {"format": "Print", "statement": "866$a"},
    {"format": "Online", "statement": "856$3", "embargo": "506$a"}
  ]
}"""


def issn(number):
    digits = f"{number:07}"
    check = -sum((8 - index) * int(digit) for index, digit in enumerate(digits)) % 11
    return digits + "0123456789X"[check]


def record(fields):
    """Every record has the same title, so that only the ISSNs keep the journals apart."""
    elements = (
        f'<datafield tag="{key[:3]}" ind2="0"><subfield code="{key[3]}">{value}</subfield></datafield>'
        for key, value in {"245a": "Bulletin", **fields}.items()
    )
    return f"<record>{''.join(elements)}</record>\n"


def run(*arguments):
    command = [os.environ["PROGRAM"], *arguments, "--map", "map.json", "--today", "2027-01-08", "catalog.xml"]
    return subprocess.run(command, check=True, stdout=subprocess.PIPE, text=True).stdout


Path("map.json").write_text(MAP)
with open("catalog.xml", "w") as catalog:
    catalog.write("<collection>\n")
    for journal in range(JOURNALS):
        old, new, online = (issn(3 * journal + offset) for offset in (1, 2, 3))
        catalog.write(record({"022a": old, "785x": new, "866a": "v.1-8 (1950-1957), v.11-20 (1960-1969)"}))
        catalog.write(record({"022a": new, "866a": "v.21-50 (1970-1999)"}))
        catalog.write(record({"022a": new, "866a": "Scattered issues"}))
        catalog.write(record({"022a": online, "776x": new, "8563": "1997-2010"}))
        catalog.write(record({"022a": online, "8563": "2005-", "506a": "1 year"}))
    catalog.write("</collection>\n")

statement = "The library has v.1 (1950) to v.8 (1957); v.11 (1960) to December 2025."
assert run("coverage").count(statement) == JOURNALS
assert run("review").count("Scattered issues") == JOURNALS
assert run("find", "--journal", issn(3 * JOURNALS), "--year", "1998").count("  Available: ") == 2
