// The words of a mail.
import time
import ./report { Report }

// A person's first message about a night is version 1, and each correction is one more.
pub data Message { night: time.Date, version: Int, report: Report }

pub fn Message.subject(self) -> Text {
  if @version == 1 { return "Observing report for the night of {@night}" }
  "Corrected observing report for the night of {@night} (version {@version})"
}

pub fn Message.text(self) -> Text { "{@subject()}\n\n{report.text(@report)}" }
