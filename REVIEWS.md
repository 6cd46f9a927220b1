# Reviews

## 2027-01-07, of b479d68
I found two small bugs. I found no wrong figure, no repeated mail, and no report that went to
another person in the schedule.

### What I tried
All of it was with the built program, and a relay on the loopback address.
- 3,000 runs on 120 random semesters, with corrections, grants, changes of observer, tied shares and
  refused addresses. The totals, each person's proposals, the text of the copies and the nights to
  rerun all matched a separate model that counts second by second.
- About 60 spellings of a copy_to cell, odd names, times and allocations, and other encodings and
  line endings. Files that were cut short, doubled or linked, and one semester inside another.
- Fifteen answers from the relay for one observer, at the recipient and after the message. Five runs
  at once, kills in the middle of sending, `--resend`, and a withdrawal that's then undone.
- 240,000 exposures, which took 6 s to mail, and 12 s and 1.2 GB to correct in every row.

I didn't try TLS or a login.

### Bugs
**1. A name or punctuation in copy_to is mailed as part of the address, if it isn't ASCII.**
- Input: example/, with a copy_to column that has any one of these in P1's cell:
  `“kim@example.org”` (curly quotes), `金，kim@example.org` (a name and a full-width comma),
  `金：kim@example.org`, `金（kim@example.org）` or `kim@example.org；`.
- Right answer: exit code 2 and no mail, with the file, the line and copy_to. README.md says
  "Anything else, such as a name or a comma, is refused", and the ASCII forms are.
- What it did: it mailed everyone, and offered the relay the whole cell as an address, as in
  `RCPT TO:<金，kim@example.org>`. My relay, which offers SMTPUTF8, took it. The run printed
  `金，kim@example.org: sent` and exited with 0, and nothing went to kim@example.org. The email column
  takes `金：ann@example.org` too.

**2. A lone night's dry run exits with 101 on a full disk.**
- Input: README.md's first command, with `> /dev/full`.
- Right answer: 3, which is README.md's code for output that couldn't be printed. A real run gives
  3, and so does a dry run with `--semester`. README.md has no code 101.
- What it did: it said "The program couldn't write its standard output.", and exited with 101.

### For the owner to decide
README.md or NOTES.md allows each of these, but they could hurt someone. The first matters most.
1. **An observer or a former investigator can keep a wrong allocation, with no warning.** In
   example-semester/, copy kim@example.org on P2 for the 7th, and mail all three nights. Add a
   closure to the 6th from 22:00 to 02:00, and rerun it. Only the 9th is named. Once that's rerun,
   Kim and Bo still have P2 at -533 s, though it had 400 s left. Should the nights to rerun go by
   reader, and not by proposal?
2. **An earlier night is never named.** Mail all three nights, add the grant `P3,2027-01-02,-100`
   and rerun the 9th. It exits with 0 and no warning, though Ann's last figure for P3, from the 7th,
   is now wrong. After a backdated grant, you have to know to rerun the earliest night it affects.
3. **Some slips cost time or copies in silence.** Each of these exits with 0:
   - A column that's headed `Copy to` is ignored, so nobody is copied.
   - Rows that are pasted into grants.csv twice count twice, so P1 has 62,300 s and not 29,900.
   - A flat with setup `R` doesn't serve science with setup `r`, so the observatory pays.
   - A closure that's typed as 10:00 for 22:00 is inside the limits, so the closed time is charged.
   - A schedule that's cut short in its last address mails that proposal to what's left, as `kim@x`.
   - Logs that are emptied down to their headers withdraw everyone's report.
4. **`"Kim Lee" <kim@example.org>` in copy_to is refused without naming copy_to,** if it's typed
   straight into the file. The message is "there's text after a cell's closing quote", with the file
   and the line. The ticket asks for the column too.
5. **A dry run prints withdrawals in no useful order.** They came out as b@, ann@, c@, a@ and d@,
   after z@'s copy, and ann@ was the investigator. The ticket puts copies after the investigators'
   messages, in order of address.
6. **A relay that takes a message and never answers holds the run for ten minutes,** in silence.
   That's the mail library's limit for each message. The message was then rightly reported as "may
   have been sent", and the next one went out.
