// The captions and numbers that statements and remarks are both written in. The text is lowercase.
import scan { Scanner }
import time

pub const digits = ascii_set("0123456789")
pub const letters = ascii_set_where(c => c is 'a'..='z')
pub const volume_captions = ["v", "vol", "vols", "volume", "volumes"]
pub const issue_captions = ["no", "nos", "iss", "issue", "issues"]

// Reads a word, and the period after it if it's an abbreviation.
fn eat_abbreviation(edit input: Scanner, word: Str) -> Bool {
  if not input.eat_keyword(word, letters) { return false }
  _ = input.eat(".")
  true
}

pub fn eat_caption(edit input: Scanner, captions: [Str]) -> Bool {
  for caption in captions {
    if eat_abbreviation(edit input, caption) { return true }
  }

  false
}

// The first journals appeared in the 1600s, so a smaller number is a volume.
pub fn is_year(number: Int) -> Bool { 1600 <= number <= 2999 }

pub fn eat_year(edit input: Scanner) -> time.Year? {
  var ahead = copy input
  year = try ahead.eat_word(digits).to_int()
  if not is_year(year) { return none }
  input = ahead
  year
}

pub fn starts_with_year(take input: Scanner) -> Bool { eat_year(edit input) is not none }
