import ./closures
import ./schedule

// Seconds from 00:00 UTC on 1 January 1970, at each limit and on both sides of it.
table Time    | second: Instant {
  noon        | 43_200
  midnight    | 0
  next_day    | 86_400
  day_and_one | 86_401
  one_second  | 1
  two_days    | 172_800
  too_early   | -1
  too_late    | 172_801
}

table Kind | file: Str {
  block    | "schedule.csv"
  science  | "exposures.csv"
  flat     | "exposures.csv"
  closure  | "closures.csv"
}

data Written { kind: Kind, a: Time, b: Time }
type Logs = List<Written> where it.size <= 4

// Returns the night, and each of its times with the file and line that has it.
fn read_logs(logs: [Written]) -> (Night, List<(Instant, Text)>) {
  var files: Map<Text, List<Text>> = Map.of_pairs([
    ("schedule.csv", ["proposal,investigator,email,instrument,start,end,allocation"]),
    ("exposures.csv", ["id,start,duration,type,instrument,setup,proposal"]),
    ("closures.csv", ["start,end,reason"]),
  ])

  var times = List<(Instant, Text)>()
  for at, row in logs {
    start = min(row.a.second, row.b.second)

    // Science needs a block, which is given no length here. No exposure lasts over a day.
    kinds: List<Kind> = if row.kind is :science { [:block, :science] } else { [row.kind] }
    for kind in kinds {
      var end = if kind == row.kind { max(row.a.second, row.b.second) } else { start }
      if kind is :science | :flat { end = min(end, start + 86_400) }
      (from, to) = (format_instant(start), format_instant(end))
      edit lines = files[kind.file]
      lines.push(match kind {
        :block => "P{at % 2},Ann,ann@x.org,I{at},{from},{to},60"
        :science | :flat => "e{at},{from},{end - start},{kind},I{at},r,P{at % 2}"
        :closure => "{from},{to},wind"
      })

      for instant in [start, end] { times.push((instant, "{kind.file}, line {lines.size}")) }
    }
  }

  proposals = schedule.parse(files["schedule.csv"].join("\n"))
  taken = exposures.parse(files["exposures.csv"].join("\n"), proposals)
  (night.settle(proposals, taken, closures.parse(files["closures.csv"].join("\n"))), times)
}

fn mistake_in(settled: Night) -> Text? {
  check(settled, time.date(Moment.epoch()), :night_option) catch e { return e.message }
  none
}

test "a refusal is for the first limit that's broken, and names rows that break it" (logs: Logs) {
  (settled, times) = read_logs(logs)
  mistake = mistake_in(settled)
  strays = times.filter(((instant, _)) => not (0 <= instant <= 48 * 3600))
  in_order = times.map(((instant, _)) => instant).sorted()
  if not strays.is_empty() {
    limits = "the 48 hours from 00:00 UTC on --night 1970-01-01"
    expect strays.any(
      ((instant, row)) => mistake == "{row}: {format_instant(instant)} is outside {limits}"
    )
  } else if in_order is [earliest, .., latest] and latest - earliest > 24 * 3600 {
    message = mistake else ""
    expect times.any(
      ((instant, row)) => instant == earliest
        and message.contains(" from {format_instant(instant)} ({row})")
    )
    expect times.any(
      ((instant, row)) => instant == latest
        and message.ends_with(" to {format_instant(instant)} ({row})")
    )
  } else {
    expect mistake is none
  }
}
