// What can't be interpreted is kept in the record's own words, for a librarian.
import ./runs { Run }

// What a record says, and why it couldn't be used. The reason follows the word "since".
pub data Quote { text: Text, reason: Text }

// It has runs if its statement can be read. They show when its title came out, and not what's held.
pub data UnreadHolding { place: Text, quote: Quote, runs: List<Run> = [] }

pub UnreadHolding is Shown {
  fn text(self) -> Text { "{@place}, not interpreted: \"{@quote.text}\"" }
}

// Reading a holding fails with this if it has to be quoted.
pub data Unread { reason: Text }

pub const no_statement = "it doesn't say what's held"
