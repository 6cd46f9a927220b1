import ./exposures
import ./schedule

const schedule_csv: [u8] = embed "../example/schedule.csv"
const exposures_csv: [u8] = embed "../example/exposures.csv"

// The text of each letter about the example night, with the dome open throughout.
fn texts(director: Str) -> Map<Text, Text> {
  proposals = schedule.parse(schedule_csv.utf8_lossy())
  settled = night.settle(proposals, exposures.parse(exposures_csv.utf8_lossy(), proposals), [])
  letters = by_reader(settled.accounts, Email.parse(director) else panic("that's an address"))
  Map.of_pairs(letters.map((key, letter) => (key, report.text(letter.report(settled)))))
}

test "a letter says nothing of other people's proposals" {
  bo = texts("dir@example.org")["bo@example.org"]
  expect bo.contains("Time for P2")
  expect not bo.contains(each("P1", "P3", "Ann", "ann@", "e3", "e6", "e7"))
}

test "a director who holds a proposal has one letter, with both reports" {
  letters = texts("BO@example.org")
  expect letters.keys() == ["bo@example.org", "ann@example.org"]
  expect letters["bo@example.org"].contains(each("The whole night", "Time for P2"))
}

test "a proposal that got nothing and lost nothing is still reported" {
  settled = night.settle(schedule.parse(schedule_csv.utf8_lossy()), [], [])
  director = Email.parse("dir@example.org") else panic("that's an address")
  contents = by_reader(settled.accounts, director)["bo@example.org"].report(settled)
  expect contents.keys()
    == ["Time for P2", "Exposures for P2, in seconds", "Calibrations for P2, in seconds"]
  expect contents["Time for P2"].rows["Remaining allocation"] == ["7200", "2:00:00"]
}
