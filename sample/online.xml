<?xml version="1.0" encoding="UTF-8"?>
<!-- These journals are made up. -->
<collection xmlns="http://www.loc.gov/MARC21/slim">
  <record>
    <controlfield tag="001">e1</controlfield>
    <datafield tag="022" ind1=" " ind2=" ">
      <subfield code="a">3333-3335</subfield>
    </datafield>
    <datafield tag="245" ind1="0" ind2="0">
      <subfield code="a">Coastal ecology (Online)</subfield>
    </datafield>
    <datafield tag="776" ind1="0" ind2="8">
      <subfield code="x">2222-2227</subfield>
    </datafield>
    <datafield tag="856" ind1="4" ind2="0">
      <subfield code="3">v.48(1997)-</subfield>
      <subfield code="e">12 months</subfield>
      <subfield code="y">Tidewater Press</subfield>
      <subfield code="u">https://press.example/ce</subfield>
    </datafield>
  </record>
  <record>
    <controlfield tag="001">e2</controlfield>
    <datafield tag="022" ind1=" " ind2=" ">
      <subfield code="a">3333-3335</subfield>
    </datafield>
    <datafield tag="245" ind1="0" ind2="0">
      <subfield code="a">Coastal ecology</subfield>
    </datafield>
    <datafield tag="856" ind1="4" ind2="0">
      <subfield code="3">1970-</subfield>
      <subfield code="e">5-year moving wall</subfield>
      <subfield code="y">Journal Archive</subfield>
      <subfield code="u">https://archive.example/ce</subfield>
    </datafield>
  </record>
</collection>
