// The words of a mail.
import time
import ./report { Report }

// A person's first message about a night is version 1, and each correction is one more.
pub data Message {
  night: time.Date,
  version: Int,
  changes: List<Text> = [],  // since the version before
  older_changes: List<OlderChanges> = [],
  report: Report,
}

// What changed since an older version, for a reader who may not have had any after it.
pub data OlderChanges { since: Int, changes: List<Text> }

pub fn Message.subject(self) -> Text {
  if @version == 1 { return "Observing report for the night of {@night}" }
  "Corrected observing report for the night of {@night} (version {@version})"
}

pub fn Message.is_withdrawal(self) -> Bool { @report.is_empty() }

// A correction has the whole report too, since its reader may never have had the version before.
pub fn Message.text(self) -> Text {
  var text = "{@subject()}\n\n"
  if @is_withdrawal() {
    return "{text}Your earlier report is withdrawn. As corrected, this night has nothing for you.\n"
  }

  if @version > 1 {
    text.add("What changed since version {@version - 1}:\n{@change_list()}\n")
  }

  for older in @older_changes {
    text.add("What changed since version {older.since}, if that's the last that reached you:\n")
    text.add(if older.changes.is_empty() { "  Nothing.\n\n" } else { "{list(older.changes)}\n" })
  }

  text + report.text(@report)
}

pub fn Message.change_list(self) -> Text { list(@changes) }

fn list(changes: [Text]) -> Text { changes.map(change => "  - {change}\n").join("") }
