# Reviews

## 2027-01-07, of b479d68
I found two small bugs. I found no wrong figure, no repeated mail, and no report that went to
another person in the schedule.

### What I tried
All of it was with the built program, and a relay on the loopback address.
- 3,000 runs on 120 random semesters, with corrections, grants, changes of observer, tied shares and
  refused addresses. The totals, each person's proposals, the text of the copies and the nights to
  rerun all matched a separate model that counts second by second.
- About 60 spellings of a copy_to cell, odd names, times and allocations, and other encodings and
  line endings. Files that were cut short, doubled or linked, and one semester inside another.
- Fifteen answers from the relay for one observer, at the recipient and after the message. Five runs
  at once, kills in the middle of sending, `--resend`, and a withdrawal that's then undone.
- 240,000 exposures, which took 6 s to mail, and 12 s and 1.2 GB to correct in every row.

I didn't try TLS or a login.

### Bugs
**1. A name or punctuation in copy_to is mailed as part of the address, if it isn't ASCII.**
- Input: example/, with a copy_to column that has any one of these in P1's cell:
  `“kim@example.org”` (curly quotes), `金，kim@example.org` (a name and a full-width comma),
  `金：kim@example.org`, `金（kim@example.org）` or `kim@example.org；`.
- Right answer: exit code 2 and no mail, with the file, the line and copy_to. README.md says
  "Anything else, such as a name or a comma, is refused", and the ASCII forms are.
- What it did: it mailed everyone, and offered the relay the whole cell as an address, as in
  `RCPT TO:<金，kim@example.org>`. My relay, which offers SMTPUTF8, took it. The run printed
  `金，kim@example.org: sent` and exited with 0, and nothing went to kim@example.org. The email column
  takes `金：ann@example.org` too.

**2. A lone night's dry run exits with 101 on a full disk.**
- Input: README.md's first command, with `> /dev/full`.
- Right answer: 3, which is README.md's code for output that couldn't be printed. A real run gives
  3, and so does a dry run with `--semester`. README.md has no code 101.
- What it did: it said "The program couldn't write its standard output.", and exited with 101.

### For the owner to decide
README.md or NOTES.md allows each of these, but they could hurt someone. The first matters most.
1. **An observer or a former investigator can keep a wrong allocation, with no warning.** In
   example-semester/, copy kim@example.org on P2 for the 7th, and mail all three nights. Add a
   closure to the 6th from 22:00 to 02:00, and rerun it. Only the 9th is named. Once that's rerun,
   Kim and Bo still have P2 at -533 s, though it had 400 s left. Should the nights to rerun go by
   reader, and not by proposal?
2. **An earlier night is never named.** Mail all three nights, add the grant `P3,2027-01-02,-100`
   and rerun the 9th. It exits with 0 and no warning, though Ann's last figure for P3, from the 7th,
   is now wrong. After a backdated grant, you have to know to rerun the earliest night it affects.
3. **Some slips cost time or copies in silence.** Each of these exits with 0:
   - A column that's headed `Copy to` is ignored, so nobody is copied.
   - Rows that are pasted into grants.csv twice count twice, so P1 has 62,300 s and not 29,900.
   - A flat with setup `R` doesn't serve science with setup `r`, so the observatory pays.
   - A closure that's typed as 10:00 for 22:00 is inside the limits, so the closed time is charged.
   - A schedule that's cut short in its last address mails that proposal to what's left, as `kim@x`.
   - Logs that are emptied down to their headers withdraw everyone's report.
4. **`"Kim Lee" <kim@example.org>` in copy_to is refused without naming copy_to,** if it's typed
   straight into the file. The message is "there's text after a cell's closing quote", with the file
   and the line. The ticket asks for the column too.
5. **A dry run prints withdrawals in no useful order.** They came out as b@, ann@, c@, a@ and d@,
   after z@'s copy, and ann@ was the investigator. The ticket puts copies after the investigators'
   messages, in order of address.
6. **A relay that takes a message and never answers holds the run for ten minutes,** in silence.
   That's the mail library's limit for each message. The message was then rightly reported as "may
   have been sent", and the next one went out.

## 2027-01-07, of 0d2041e
I looked where the review above didn't, and found two more small bugs. Each is a warning that's
missing or wrong. The code hasn't changed since that review, so its two bugs still stand.

### What I tried
All of it was with the built program, and a relay on the loopback address.
- STARTTLS and port 465, certificates that are untrusted or for another host, four kinds of login,
  odd passwords and settings, and refusals during TLS and the login. No password was printed, or
  sent without trusted TLS.
- Nights that were mailed by five earlier releases, and then rerun and corrected with this one. No
  investigator was mailed twice. With the oldest two, the director got one correction if an
  address wasn't ASCII before its @, since the summary now spells it differently.
- About 40 odd addresses through sent/ and `--resend`, and 13 international ones in several
  spellings each. Long and quoted names in the To header, and other ways to write a time.
- Odd names for the folder and for a semester's other files. Links, relative, absolute and broken,
  in place of a log, a night and sent/.
- SIGINT, SIGTERM and SIGHUP while sending, closed output, a record that can't be saved, and a relay
  that stalls or hangs up on one recipient.
- Nights with 20,000 closures, 1,000 proposals, 10,000 shared frames or 30,000 blocks, which each
  took under 7 s. With 184 mailed nights of 2,000 exposures, a rerun of the first took under 2 s.

### Bugs
**1. A later night that's a broken link is taken as never mailed, so a wrong figure gets no warning.**
- Input: mail all three nights of example-semester/. Move 2027-01-09 away, and leave a link to
  nothing in its place, by `ln -s gone 2027-01-09`. Add the grant `P1,2027-01-01,5`, and rerun the
  6th. It's the same if just 2027-01-09/sent is the broken link.
- Right answer: a warning that not every later night could be checked. NOTES.md counts a link that
  can't be followed as a subfolder "since it may hide a night", and says "A later sent/ that can't
  be read always gets one". A link out of the semester's folder does get it. With no link, the 9th
  is named for P1.
- What it did: it mailed the 6th's corrections, and exited with 0 with nothing on standard error.
  Ann's latest figure for P1, from the 9th, is now wrong.

**2. When `--from` is what the relay can't take, the warning offers to give up a withdrawal.**
- Input: mail example/, and change bo@ to bob@ in the schedule. Rerun it with
  `--from nuit-é@example.org`, through a relay that doesn't offer SMTPUTF8.
- Right answer: exit code 1, and no file named. NOTES.md says that a refusal of the sender isn't for
  good, and that no other warning offers a file. A rerun with `--from night@example.org` delivers
  Bo's withdrawal.
- What it did: it exited with 1, and said "bo@example.org: not sent: the mail was refused (at hello:
  an address isn't ASCII, and the relay doesn't offer SMTPUTF8). To give up this withdrawal, remove
  …/sent/bcab8abd….json". No warning mentions `--from`. I removed that file and mended `--from`.
  The rerun exited with 0, and Bo was never told that the report is withdrawn.

### For the owner to decide
README.md or NOTES.md allows each of these, or says nothing. The first matters most.
1. **A night that leaves the semester's folder refunds its charges, in silence.** Mail the 6th and
   7th of example-semester/, replace the 6th's subfolder with 2027-01-06.zip, and run the 9th. It
   exits with 0, and mails P1 31,767 s and P2 1,083 s, where they have 29,900 and 150. The 7th's
   sent/ still lists the 6th's charges. Should a night that has vanished get a warning?
2. **Ditto marks in a column that's ignored swallow a row.** Give closures.csv an `operator` column,
   and type `"` in it on two rows running. That's valid CSV for one cell of two lines, so the second
   row is lost. With example/ and a second row from 22:00 to 22:30, P1 was charged 1,800 s of
   science with the dome closed, and the run exited with 0. Should a line break be refused in any
   cell, as it is in those that are read?
3. **A mistyped proposal id charges someone else, with no warning.** Change e3's P1 to P2 in
   example/. Bo is charged its 1,800 s, though all of it is in Ann's block and none is in Bo's.
4. **A mail that the relay took and then bounced can't be sent again with `--resend`.** The run says
   "already sent, and nothing has changed", and exits with 0. The only way is to find that person's
   file in sent/, which is named by a hash, and remove it.
5. **A Mac's `._NAME.json` beside a record in sent/ stops that night's runs,** with exit code 2 and
   "is damaged". A Mac can leave such files on a shared or FAT disk. The message does name the file.
