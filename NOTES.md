# Notes

## Rules that must always hold
1. The charges for a calibration frame add up to exactly its duration.
2. My share of a frame is less than a second from my exact share, by the science seconds that it served. Leftover seconds go to the largest remainders, and then to the lowest proposal id.
3. I never pay for a calibration that served none of my science. If it served nobody's, the observatory pays.
4. No second inside a closure is charged to me as science.
5. I get one message for a night, however many proposals I hold or am copied on, even if I'm the director too, and however often the command is run. I only get another if my report changes, or if `--resend` repeats one that the relay never confirmed.
6. My message has all of my proposals, and each one whose copy_to names me on that night. It has no others.
7. If a corrected log changes my report, I'm told what changed.
8. No mail goes out for a night that has a time outside the two limits in README.md.
9. I never pay for a standard star that was taken wholly with the dome closed.
10. In a semester, what I have left after a night is exactly my grants up to that night, less all that I was charged on it and before it.
11. No later night or later grant changes a night's reports.
12. A copy has exactly the figures that the investigator gets for that proposal.
13. If I add an address to a night that's been mailed, and rerun it, nobody else is mailed again.
14. Each line of my files that isn't empty is read as its own row, or the run is refused.
15. A night's sent/ that can't be reached is never taken as empty.
16. I'm never advised to give up a withdrawal if the relay's reply shows that `--from` is at fault.

## Other rules
### Charges
- Every closure counts as weather, whatever its reason. It includes its start and not its end, and closures may overlap.
- An exposure that a closure cuts short is science for the seconds that the dome was open, and the rest is lost to weather. It's classed as lost only if the dome was closed for all of it.
- Scheduled blocks may overlap, and then each proposal loses the closed time. Science outside its proposal's blocks is still charged.
- A calibration serves all of the night's science with the same instrument and setup, before or after it, whatever its own proposal column says. Both have to be spelled alike, capitals included, and a blank setup is a setup like any other.
- Proposal ids compare as text, so P10 wins a tie with P2.
- An overrun is charged in full, and leaves a negative allocation.

### Messages
- A person is one address, whatever its capitals, however its accents are typed, and with its domain in either form. Someone who is scheduled under two addresses gets a message at each.
- A message has its proposals in order of id, whether they're held or copied, and each only once. So an address that's repeated in copy_to, or is the proposal's own investigator's, adds nothing. A copy that's in the director's or an investigator's message is sent and printed in that message's place. Withdrawals come after the other copies.
- Reports give times in UTC.
- A correction has the whole report, and lists the changes since the last version that went to that person. If that one was never confirmed, there's also a list for each older version, back to the last that was. A table that's added or removed takes one line. An empty cell is called blank, and a cell that really says blank is put in quotes.
- Someone who has been mailed, and is then added to a proposal's copy_to or taken off it, gets a correction. Anyone who is left with nothing, such as a director who is replaced, is told once that their report is withdrawn.

### Sending
- A message that the relay refuses, even a withdrawal, is tried again by each rerun. A refused address holds up nobody else, but if the relay itself is at fault, the remaining messages wait for a rerun. The warning goes by the refusal's cause, which is the first of these that fits:
  - A 530, at any step, gets the advice to set `SMTP_LOGIN`, and to leave out `--no-tls` if that was given.
  - A refusal of this host's name gets the advice to check the domain of `--from`.
  - The warning says that the relay can't take `--from` if the status is about the sender, at any step: 5.1.7, 5.1.8, 5.7.20 to 5.7.24, 5.7.26, 5.7.27 or 5.7.60. So it does if `--from` isn't ASCII and the relay has no SMTPUTF8, or answers 5.6.7 or 5.6.9, even if the recipient's address isn't ASCII either.
  - A refusal is for good if it's a 5xx in answer to the recipient or the message, or if the relay can't take the recipient's address at all. One in answer to the login or the sender isn't. Only a withdrawal that's refused for good has its file in sent/ named, with any other that an earlier release left for that person.
- An unconfirmed message makes each rerun exit with 1, until it's resent or corrected.
- A second run on the same folder waits for the first, and so does a semester's dry run. A lone night's dry run doesn't wait.

### Reading the files
- Columns may come in any order and with any capitals. Other columns, empty rows and the spaces around a cell or an address in copy_to are ignored, including no-break and zero-width ones. Files with no rows pass for any night.
- The first mistake stops the run before any mail. One in a file or in sent/ is reported first, then a time outside `--night`, and then a night of over 24 hours. If several rows are outside `--night`, the message names the earliest that's too early, or else the latest. Besides those in README.md, these are mistakes:
  - A blank cell, even a closure's reason, but not a setup, a copy_to or a calibration's proposal.
  - A column that's read and named twice, a control character, an unknown type, or a fraction of a second (though in a time, one of under a microsecond is dropped).
  - A repeated exposure id, two exposures at once on one instrument, an exposure of over a day, or science for a proposal that isn't scheduled on that instrument.
  - Rows of one proposal that disagree on its investigator, address or allocation.
  - A row with too few cells or too many. A comma in a copy_to that isn't quoted gives it too many, so the message then names copy_to too, unless the cell in that column is blank.
  - A stray quote, whose message has the file and the line, but no column. A quote that isn't closed on its own line gets the same message as a line break in a cell. That's any that Unicode has: LF, CR, a vertical tab, a form feed, U+0085, U+2028 or U+2029. Only LF and CR LF end a row, and a lone CR outside quotes has a message of its own.
  - A log that's a link to a file outside the night's folder, or into a subfolder that can't be searched. The message says to copy the file into the folder.
  - A sent/ that's for another night than `--night`. So a folder that was mailed under the wrong date can only be reported afresh, by removing sent/.
- A digit in an address is a decimal one, so ² and 〇 are refused, and so are invisible joiners. An address in sent/ or after `--resend` may have any punctuation that an earlier release mailed, so that its report can be withdrawn.

### With `--semester`
- Any row of grants.csv is a grant, even one of 0 seconds or a negative one. Rows that repeat each other all count. A mistake in any row is refused, whatever its date.
- A proposal's new investigator sees its whole semester, from before they held it too. So does an observer who is copied on just one night.
- A file that's named by a date isn't a night. A link to a folder is a subfolder, and so is a link that can't be followed, since it may hide a night. grants.csv and the subfolders can't be links out of the semester's folder.
- Mistakes are reported in this order: grants.csv, the subfolders' names, each night from the oldest, and then this night's sent/. An earlier night's sent/ isn't read. A night with no rows overlaps nothing.
- A message counts as having mailed a remaining allocation if it's the last in that night's sent/ for its reader, even if it's unconfirmed. So a report that was withdrawn doesn't count.
- A mistake in a later night's logs prevents the check of that night and of those after it, and gets a warning only if one of them is the latest to have mailed some proposal's figure. If a later sent/ can't be read, no night before it is named, since it may hold later figures.
- A run that's refused names no nights to rerun. A closed pipe doesn't hide them, even in a dry run.
