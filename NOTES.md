# Notes

## Rules that must always hold
1. The charges for a calibration frame add up to exactly its duration.
2. My share of a frame is less than a second from my exact share, by the science seconds that it served. Leftover seconds go to the largest remainders, and then to the lowest proposal id.
3. I never pay for a calibration that served none of my science. If it served nobody's, the observatory pays.
4. No second inside a closure is charged to me as science.
5. I get one message for a night, however many proposals I hold or am copied on, and however often the command is run, unless my report changes.
6. My message has all of my proposals, and each one whose copy_to names me on that night. It has no others.
7. If a corrected log changes my report, I'm told what changed.
8. No mail goes out for a night that has a time outside the two limits in README.md.
9. I never pay for a standard star that was taken wholly with the dome closed.
10. In a semester, what I have left after a night is exactly my grants up to that night, less all that I was charged on it and before it.
11. No later night or later grant changes a night's reports.
12. A copy has exactly the figures that the investigator gets for that proposal.
13. If I add an address to a night that's been mailed, and rerun it, nobody else is mailed again.
14. Each line of my files that isn't empty is read as its own row, or the run is refused.
15. A night's sent/ that can't be reached is never taken as empty.
16. I'm never advised to give up a withdrawal if the relay's reply shows that `--from` is at fault.

## Other rules
- An exposure that a closure cuts short is science for the seconds that the dome was open, and the rest is lost to weather. It's classed as lost only if the dome was closed for all of it.
- A proposal's time lost to weather is each closed second that falls in its scheduled blocks or in its science exposures, counted once.
- "Exactly one message" means one for each version of a report. A rerun mails only the people whose report has changed.
- An investigator or an observer is one address, whatever its capitals, however its accents are typed, and with its domain in either form. A person who is scheduled under two addresses gets a message at each.
- A digit in an address is a decimal one, so ² and 〇 are refused, and so are invisible joiners. An address in sent/ or after `--resend` may have any punctuation that an earlier release mailed, so that its report can be withdrawn.
- A calibration serves all of the night's science with the same instrument and setup, before or after it. Both have to be spelled alike, capitals included, and a blank setup is a setup like any other.
- A standard star that lasts a second or more, with every second inside some closure, serves no science. The observatory pays for it, and it's in no investigator's report. Any other calibration is charged in full, even if it was taken during a closure.
- A calibration's own proposal column is ignored.
- Proposal ids compare as text, so P10 wins a tie with P2.
- Every closure counts as weather, whatever its reason. It includes its start and not its end, and closures may overlap.
- Scheduled blocks may overlap, and then each proposal loses the closed time. Science outside its proposal's blocks is still charged.
- An overrun is charged in full, and leaves a negative allocation. Without `--semester` nothing carries over by itself: the next night's schedule gives the new allocation.
- A scheduled proposal with no exposures is still reported.
- A director who holds a proposal, or is copied on one, gets one message, with both the summary and that report.
- A message has its proposals in order of id, whether they're held or copied, and each only once. So an address that's repeated in copy_to, or is the proposal's own investigator's, adds nothing.
- A copy that's in the director's or an investigator's message is sent and printed in that message's place. Withdrawals come after the other copies.
- Someone who has been mailed, and is then added to a proposal's copy_to or taken off it, gets a correction. It's a withdrawal if that leaves them nothing.
- Reports give times in UTC. `--night` is refused if the folder's sent/ is for another night. So a folder that was mailed under the wrong date can only be reported afresh, by removing sent/.
- The first mistake in a file stops the run before any mail. These are mistakes: a blank cell (even a closure's reason, but not a setup, a copy_to or a calibration's proposal), a column that's read and named twice, a repeated exposure id, two exposures at once on one instrument, an exposure of over a day, a fraction of a second (though in a time, one of under a microsecond is dropped), an unknown type, a control character, science for a proposal that isn't scheduled on that instrument, and rows of one proposal that disagree on its investigator, address or allocation.
- A mistake in a file or in sent/ is reported first, then a time outside `--night`, and then a night of over 24 hours. If several rows are outside `--night`, the message names the earliest that's too early, or else the latest. Files with no rows pass.
- A comma in a copy_to that isn't quoted gives its row too many cells. So the message for such a row names copy_to too, unless the cell in that column is blank. A stray quote makes the file invalid CSV, and that message has the file and the line, but no column.
- A line break in a cell is any that Unicode has: LF, CR, a vertical tab, a form feed, U+0085, U+2028 or U+2029. Only LF and CR LF end a row. A quote that isn't closed on its own line gets the same message as a line break. A lone CR outside quotes has a message of its own.
- Columns may come in any order and with any capitals. Other columns, empty rows and the spaces around a cell or an address in copy_to are ignored, including no-break and zero-width ones.
- A log can't be a link to a file outside the night's folder, and the message says to copy the file into the folder. A link into a subfolder that can't be searched gets that message too.
- A correction has the whole report, and lists the changes since the last version that went to that person. If that one was never confirmed, there's also a list for each older version, back to the last that was. A table that's added or removed takes one line. An empty cell is called blank, and a cell that really says blank is put in quotes.
- Someone whom a correction takes out of the night, or a director who is replaced, is told once that their report is withdrawn.
- A withdrawal that the relay refuses is tried again by each rerun, which exits with 1. If it's refused for good, the warning names the file in sent/ whose removal gives it up, or each of them if an earlier release left another. No other warning offers that.
- A refusal is for good if it's a 5xx, other than 530, in answer to the recipient or the message, or if the relay can't take the recipient's address at all. A refusal of this host, the login or the sender isn't.
- The warning says that the relay can't take `--from` if its status is about the sender, at any step: 5.1.7, 5.1.8, 5.7.20 to 5.7.24, 5.7.26, 5.7.27 or 5.7.60. So it does if `--from` isn't ASCII and the relay has no SMTPUTF8, or answers 5.6.7 or 5.6.9, even if the recipient's address isn't ASCII either.
- An unconfirmed message makes each rerun exit with 1, until it's resent or corrected.
- A refused address holds up nobody else. If the relay itself is at fault, the remaining messages wait for a rerun.
- A 530 from the relay, at any step, gets the advice to set `SMTP_LOGIN`, and to leave out `--no-tls` if that was given. A relay that refuses this host's name gets the advice to check the domain of `--from`.
- A second run on the same folder waits for the first.

With `--semester`:
- Any row of grants.csv is a grant, even one of 0 seconds or a negative one. Rows that repeat each other all count. A mistake in any row is refused, whatever its date.
- A proposal's new investigator sees its whole semester, from before they held it too. So does an observer who is copied on just one night.
- A file that's named by a date isn't a night. A link to a folder is a subfolder, and so is a link that can't be followed, since it may hide a night. grants.csv and the subfolders can't be links out of the semester's folder.
- Mistakes are reported in this order: grants.csv, the subfolders' names, each night from the oldest, and then this night's sent/. An earlier night's sent/ isn't read.
- A night with no rows overlaps nothing.
- A message counts as having mailed a remaining allocation if it's the last in that night's sent/ for its reader, even if it's unconfirmed. So a report that was withdrawn doesn't count.
- The latest night to have mailed a figure goes by proposal, and not by reader. So an observer's night isn't named once a later night has mailed that proposal's figure to anyone.
- A mistake in a later night's logs prevents the check of that night and of those after it, and gets a warning only if one of them is the latest to have mailed some proposal's figure. A later sent/ that can't be read always gets one, and no night before it is named, since it may hold later figures.
- A run that's refused names no nights to rerun.
- A dry run takes its turn too, and a closed pipe doesn't hide its warnings.
