import ./helpers { serial }

test "a record that can't be linked is listed, and a sound one isn't" {
  sound = serial("022 $a 1111-1119 | 866 $a v.1-9")
  expect report([sound]) == [["Nothing needs review."]]
  expect report([sound, serial("022 $a 1111-1111 | 245 $a Waves | 780 0 $t Tides")]) == [
    [
      "a record: Waves",
      `  Not linked, since an ISSN isn't valid: "022 $a 1111-1111"`,
      `  Not linked, since it names a title, but no ISSN: "780 $t Tides"`,
      "  It has no valid ISSN of its own.",
      "  It has no holdings.",
    ],
  ]
}
