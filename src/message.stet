// The words of a mail.
import time
import ./report { Report }

pub data Message { night: time.Date, report: Report }

pub fn Message.subject(self) -> Text { "Observing report for the night of {@night}" }

pub fn Message.text(self) -> Text { "{@subject()}\n\n{report.text(@report)}" }
