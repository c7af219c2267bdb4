"""The Python side of marcxml.stet."""
import io
from xml.etree import ElementTree

from stet import Field, NotMarcxml, Record, Subfield

MARC_NAMESPACE = "{http://www.loc.gov/MARC21/slim}"
FIELD_NAMES = ("controlfield", "datafield")


def name_of(element):
    """Other namespaces are kept, so that an OAI-PMH <record> isn't taken for a MARC one."""
    return element.tag.removeprefix(MARC_NAMESPACE)


def local_name_of(element):
    return element.tag.rpartition("}")[2]


def text_of(element):
    return " ".join("".join(element.itertext()).split())


def read_field(element):
    subfields = [Subfield(part.get("code", ""), text_of(part)) for part in list(element) or [element]]
    return Field(tag=element.get("tag"), second_indicator=element.get("ind2") or " ", subfields=subfields)


def read_leader(record):
    """Its blanks are kept, since each character's meaning depends on its position."""
    return next((child.text or "" for child in record if local_name_of(child) == "leader"), "")


def read_record(leader, fields, tags):
    if any(field.get("tag") is None for field in fields):
        raise NotMarcxml("a field has no tag")
    return Record(leader=leader, fields=[read_field(field) for field in fields if field.get("tag") in tags])


def finished_elements(document):
    try:
        for _, element in ElementTree.iterparse(io.BytesIO(document)):
            yield element
    # The last two are for an encoding that the parser doesn't have.
    except (ElementTree.ParseError, LookupError, ValueError) as error:
        raise NotMarcxml(str(error)) from error


def read_records(document: bytes, tags: list[str]) -> list[Record]:
    records = []
    unread_fields = 0
    for element in finished_elements(document):
        if name_of(element) == "record":
            fields = [child for child in element if name_of(child) in FIELD_NAMES]
            records.append(read_record(read_leader(element), fields, tags))
            unread_fields -= len(fields)
            element.clear()  # A whole catalog's tree would take many times the file's size.
        elif local_name_of(element) in FIELD_NAMES:
            unread_fields += 1

    root = element  # It finishes last.
    is_empty_collection = name_of(root) == "collection" and len(root) == 0
    if not records and not is_empty_collection:
        raise NotMarcxml("it has no MARC records")
    if unread_fields:
        raise NotMarcxml("a field is in another namespace, or isn't directly inside a MARC record")
    return records
