// The time that each proposal is given in a semester.
import time
import ./rows

// It counts from the night of `date` on. A negative one takes time back.
pub data Grant { proposal: Text, date: time.Date, seconds: Int }

pub fn parse(text: Str) -> List<Grant> {
  rows.read(text, ["proposal", "date", "seconds"]).map(row => Grant {
    proposal: row.text("proposal"),
    date: row.date("date"),
    seconds: row.seconds("seconds"),
  })
}
