<?xml version="1.0" encoding="UTF-8"?>
<!-- These journals are made up. -->
<collection xmlns="http://www.loc.gov/MARC21/slim">
  <record>
    <controlfield tag="001">p1</controlfield>
    <datafield tag="022" ind1=" " ind2=" ">
      <subfield code="a">1111-1119</subfield>
    </datafield>
    <datafield tag="245" ind1="0" ind2="0">
      <subfield code="a">Bulletin of the Shore Society.</subfield>
    </datafield>
    <datafield tag="785" ind1="0" ind2="0">
      <subfield code="t">Coastal ecology</subfield>
      <subfield code="x">2222-2227</subfield>
    </datafield>
    <datafield tag="852" ind1=" " ind2=" ">
      <subfield code="b">Annex</subfield>
    </datafield>
    <datafield tag="866" ind1="4" ind2="0">
      <subfield code="a">v.1(1950)-v.8(1957), v.11(1960)-v.20(1969)</subfield>
    </datafield>
  </record>
  <record>
    <controlfield tag="001">p2</controlfield>
    <datafield tag="022" ind1=" " ind2=" ">
      <subfield code="a">2222-2227</subfield>
    </datafield>
    <datafield tag="245" ind1="0" ind2="0">
      <subfield code="a">Coastal ecology.</subfield>
    </datafield>
    <datafield tag="780" ind1="0" ind2="0">
      <subfield code="t">Bulletin of the Shore Society</subfield>
      <subfield code="x">1111-1119</subfield>
    </datafield>
    <datafield tag="852" ind1=" " ind2=" ">
      <subfield code="b">Science Library</subfield>
      <subfield code="h">QH541 .C6</subfield>
    </datafield>
    <datafield tag="866" ind1="4" ind2="0">
      <subfield code="a">v.21-50 (1970-1999)</subfield>
    </datafield>
  </record>
  <record>
    <controlfield tag="001">p3</controlfield>
    <datafield tag="022" ind1=" " ind2=" ">
      <subfield code="a">4444-4443</subfield>
    </datafield>
    <datafield tag="245" ind1="0" ind2="0">
      <subfield code="a">Coastal ecology letters.</subfield>
    </datafield>
    <datafield tag="852" ind1=" " ind2=" ">
      <subfield code="b">Annex</subfield>
    </datafield>
    <datafield tag="866" ind1="4" ind2="0">
      <subfield code="a">v.1-4 (1988-1991)</subfield>
    </datafield>
    <datafield tag="866" ind1="4" ind2="0">
      <subfield code="a">v.5-9 (1992-1996)</subfield>
      <subfield code="z">Some issues missing</subfield>
    </datafield>
  </record>
</collection>
