// Unbroken runs of issues, and how they combine.
import ./points { Point }

// A run with no last point is still being received.
pub data Run { first: Point, last: Point? }

pub Run is Shown {
  fn text(self) -> Text {
    last = @last else return "{@first} onward"
    if last == @first { "{last}" } else { "{@first} to {last}" }
  }
}

pub fn Run.is_backwards(self) -> Bool {
  @last is some(last) and (last.is_numbered_before(@first) or last.is_dated_before(@first))
}
