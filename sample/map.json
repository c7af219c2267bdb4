{
  "id": "001",
  "belongs_to": "004",
  "title": "245$anp",
  "issns": ["022$al", "776$x"],
  "earlier_title": {"issn": "780$x", "title": "780$t", "second_indicators": ["0", "2"]},
  "later_title": {"issn": "785$x", "title": "785$t", "second_indicators": ["0", "2", "8"]},
  "holdings": [
    {"format": "Print", "statement": "866$a", "place": "852$bh", "notes": ["866$xz", "852$z"],
     "coded": {"captions": "853", "values": "863"}},
    {"format": "Online", "statement": "856$3", "place": "856$yu", "embargo": "856$e", "notes": ["856$z"]}
  ],
  "other_holdings": ["864", "867"],
  "indexes": ["865", "868"],
  "online_places": ["Internet"]
}
