// These tests call the real Python, in its sandbox.

fn read(document: Str) -> List<Text> {
  records = Marcxml.read_records(document, ["001", "245"])
  records.map(record => record.fields.map(field => "{field}").join(" | "))
}

test "only the fields that are asked for are read, with their spaces tidied" {
  document = """
    <collection xmlns="http://www.loc.gov/MARC21/slim">
      <record>
        <leader>00000cas a2200000 a 4500</leader>
        <controlfield tag="001">b1</controlfield>
        <datafield tag="245" ind1="0" ind2="0">
          <subfield code="a"> Mers &amp;
            marées.</subfield>
          <subfield code="n">A</subfield>
        </datafield>
        <datafield tag="500" ind1=" " ind2=" "><subfield code="a">A note</subfield></datafield>
      </record>
      <record><controlfield tag="001">b2</controlfield></record>
    </collection>
    """
  expect read(document) == ["001 b1 | 245 $a Mers & marées. $n A", "001 b2"]
}

test "a leader is read as it's written, in any namespace" {
  namespace = each("", `xmlns="urn:other"`)
  document =
    "<collection><record><leader {namespace}>  0  d </leader></record><record/></collection>"
  expect Marcxml.read_records(document, []).map(record => record.leader) == ["  0  d ", ""]
}

test "records can have no namespace, or a prefix and a wrapper" {
  harvest = """
    <record xmlns="http://www.openarchives.org/OAI/2.0/" xmlns:m="http://www.loc.gov/MARC21/slim">
      <metadata><m:record><m:controlfield tag="001">b1</m:controlfield></m:record></metadata>
    </record>
    """
  expect read(harvest) == ["001 b1"]
  expect read(`<record><controlfield tag="001">b1</controlfield></record>`) == ["001 b1"]
  expect read("<collection/>").is_empty()
}

test "what isn't MARCXML is refused" {
  document = each(
    "",
    "<html/>",
    "<collection><record/>",
    "<collection><book/></collection>",
    "<record><datafield/></record>",
    `<?xml version="1.0" encoding="MARC-8"?><collection/>`,
    `<?xml version="1.0" encoding="Shift_JIS"?><collection/>`,
  )
  expect read(document) fails NotMarcxml { .. }
}

test "a record whose namespace is mistyped isn't skipped" {
  document = """
    <collection>
      <record><controlfield tag="001">b1</controlfield></record>
      <record xmlns="http://www.loc.gov/MARC21/slim/"><controlfield tag="001">b2</controlfield></record>
    </collection>
    """
  expect read(document) fails NotMarcxml { .. }
}

test "wherever a field is, it's read or the file is refused" {
  namespaces = ["", `xmlns="http://www.loc.gov/MARC21/slim"`, `xmlns="urn:other"`]
  var nested = "<controlfield tag='001' {namespaces[each(0..3)]}>b2</controlfield>"
  for _ in 0..each(0..3) {
    name = each("record", "holdings")
    nested = "<{name} {namespaces[each(0..3)]}>{nested}</{name}>"
  }

  found = read("<collection><record/>{nested}</collection>") catch _ { return }
  expect found.has("001 b2")
}

test "an entity can't bring in another file" {
  expect read(
    `<!DOCTYPE record [<!ENTITY e SYSTEM "secret.txt">]><record>&e;</record>`
  ) fails NotMarcxml { .. }
}

test "entities can't expand without limit" {
  var entities = `<!ENTITY e0 "a journal">`
  for level in 1..=10 {
    entities.add("<!ENTITY e{level} '{"&e{level - 1};".repeat(10)}'>")
  }

  expect read("<!DOCTYPE record [{entities}]><record>&e10;</record>") fails NotMarcxml { .. }
}
