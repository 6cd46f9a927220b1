// These tests give the command addresses that aren't ASCII, in each place that takes one.
import unicode
import server/scenarios { run_command, write_file }
import ./helpers { ann_text, command, correct, expect_refused, exposures_csv, with_night }

test "one address in two spellings gets one message, with both proposals" with scenarios {
  with_night(() => {
    (first, second) = each(
      ("zo\u{eb}@example.org", "zoe\u{308}@example.org"),
      ("zoë@müller.de", "zoë@xn--mller-kva.de"),
      ("νικος.π@example.org", "ΝΙΚΟΣ.Π@example.org"),
    )
    correct("night/schedule.csv", "ann@example.org", first)
    correct("night/schedule.csv", "Ann@example.org", second)
    printed = run_command("{command} --dry-run").stdout
    expect printed.lines().count(line => line.starts_with("To: ")) == 3
    expect printed.contains(ann_text.utf8_lossy())
  })
}

test "punctuation that isn't ASCII is no part of an investigator's address" with scenarios {
  with_night(() => {
    correct("night/schedule.csv", "bo@", "金，bo@")
    expect_refused(command, "schedule.csv, line 3: email must be one address")
  })
}

test "punctuation that isn't ASCII is no part of the director's address, or the sender's"
    with scenarios {
  with_night(() => {
    option = each("--director dir@example.org", "--from night@example.org")
    expect_refused(
      command.replace(option, option + each(";", "；")),
      "{option.cut(' ').0} must be one e-mail address (see --help)",
    )
  })
}

// Where in an address a character may be typed.
table Spot    | before: Str       | after: Str {
  first       | ""                | "kim@example.org"
  in_the_name | "k"               | "m@example.org"
  in_a_domain | "kim@al"          | "la.org"
  last        | "kim@example.org" | ""
}

// Where an address may be given.
type Entry = email | copy_to | from | director

// Returns the exit code of a dry run that's given the address there.
fn Entry.exit_code_for(self, address: Str) -> Int {
  given = Entry.all.map(entry => if entry == self { "{address}" } else { "al@example.org" })
  [email, copy_to, from, director] = given else panic("there are four")
  write_file(
    "night/schedule.csv",
    """
      proposal,investigator,email,instrument,start,end,allocation,copy_to
      P1,Al,{email},CAM,2027-01-06T22:00:00Z,2027-01-06T23:00:00Z,60,{copy_to}
      """,
  )
  write_file("night/exposures.csv", exposures_csv.cut('\n').0)
  run_command("night --night 2027-01-06 --from {from} --director {director} --dry-run").exit_code
}

// Picks a character that isn't ASCII from one of Unicode's categories. A surrogate isn't one.
fn character_in(category: unicode.Category, range: u16, offset: u16) -> Char? {
  ends = unicode.category_ranges(category.label) else panic("that's a category")
  ranges = ends.chunks(2).map(pair => (max(pair[0], 128), pair[1])).filter(pair => pair.0 <= pair.1)
  (first, last) = ranges[Int(range) % ranges.size]
  Char.of(u32(first + Int(offset) % (last - first + 1)))
}

test "outside ASCII, an address may have any letter, digit or combining mark, and nothing else" (
  entry: Entry,
  spot: Spot,
  range: u16,
  offset: u16,
) with scenarios {
  with_night(() => {
    for category in unicode.Category.all {
      c = character_in(category, range, offset) else continue

      // The spaces around a cell are ignored.
      if "{c}".is_blank() and spot is :first | :last { continue }

      address = "{spot.before}{c}{spot.after}"
      is_allowed = "Lu Ll Lt Lm Lo Nd Mn Mc Me".words().has(category.label)
      expect (address, entry.exit_code_for(address)) == (address, if is_allowed { 0 } else { 2 })
    }
  })
}

test "punctuation is refused even where a domain's ASCII form would hide it" with scenarios {
  with_night(() => {
    expect each(Entry.all).exit_code_for(each("kim@l·l.org", "kim@ア・ア.org")) == 2
  })
}
