// Reads MARCXML with Python's xml.etree.ElementTree. marcxml.py answers the port. It only picks out
// fields, and leaves what they mean to Stet.

pub data Subfield { code: Text, value: Text }

// A control field, such as 001, has one subfield, whose code is empty.
pub data Field { tag: Text, second_indicator: Text = " ", subfields: List<Subfield> }

pub data Record { leader: Text = "", fields: List<Field> }

// A link is a field that gives an online address.
pub const link_tag = "856"

pub data NotMarcxml { reason: Text }

pub port Marcxml {
  // Returns every record, with its fields that have one of the tags, in the document's order.
  read_records(document: [u8], tags: [Text]) readonly -> List<Record> fails NotMarcxml
}

// Writes a field as catalogers do: 866 $a v.1-10 $z Lacks v.3
pub Field is Shown {
  fn text(self) -> Text {
    var text = @tag
    for subfield in @subfields {
      if not subfield.code.is_empty() { text.add(" ${subfield.code}") }
      text.add(" {subfield.value}")
    }

    text
  }
}
