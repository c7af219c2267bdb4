"""Lets the scripts write MARCXML files, and run the built program on them."""
import os
import subprocess
from pathlib import Path


def field(text):
    """Takes a field such as "785 0 $x 1111-1119", where 0 is the second indicator, or "004 b1"."""
    head, *subfields = text.strip().split("$")
    tag, rest = head[:3], head[3:].strip()
    if not subfields:
        return f'<controlfield tag="{tag}">{rest}</controlfield>'
    parts = (f'<subfield code="{part[0]}">{part[1:].strip()}</subfield>' for part in subfields)
    return f'<datafield tag="{tag}" ind2="{rest or " "}">{"".join(parts)}</datafield>'


def write_records(name, records):
    """Each record's fields are separated by "|", as in src/helpers.tests."""
    elements = (f"<record>{''.join(map(field, record.split('|')))}</record>\n" for record in records)
    Path(name).write_text(f"<collection>\n{''.join(elements)}</collection>\n")


def run(*arguments):
    """Returns what the program prints, with the map that's in map.json."""
    command = [os.environ["PROGRAM"], *arguments, "--map", "map.json", "--today", "2027-01-08"]
    return subprocess.run(command, check=True, stdout=subprocess.PIPE, text=True).stdout
