#!/bin/sh
# Tests the output and exit codes of the built program, $PROGRAM. It runs in an empty folder.
set -eu

# Runs a command, saves what it prints in the files out and err, and checks its exit code.
expect_exit() {
  expected_code=$1
  shift
  code=0
  "$@" > out 2> err || code=$?
  if [ "$code" != "$expected_code" ]; then
    echo "$*: expected exit code $expected_code, but got $code: $(cat err)"
    exit 1
  fi
}

expect_text() {
  grep -qF -- "$2" "$1" || { echo "expected '$2' in $1, but got: $(cat "$1")"; exit 1; }
}

cat > map.json <<'END'
{
  "title": "245$a",
  "issns": ["022$a"],
  "holdings": [{"format": "Online", "statement": "956$c", "embargo": "956$w"}]
}
END

cat > records.xml <<'END'
<record>
  <datafield tag="022"><subfield code="a">1111-1119</subfield></datafield>
  <datafield tag="245"><subfield code="a">Marées</subfield></datafield>
  <datafield tag="956"><subfield code="c">1997-</subfield><subfield code="w">P1Y</subfield></datafield>
</record>
END

expect_exit 0 "$PROGRAM" coverage --map map.json --today 2020-03-15 records.xml
expect_text out 'Marées (ISSN 1111-1119)'
expect_text out 'The library has 1997 to February 2019.'

expect_exit 2 "$PROGRAM" coverage --map map.json missing
expect_text err 'no such file or folder'

expect_exit 0 "$PROGRAM" --help
expect_text out usage
