test "words line up on the left, and numbers on the right" {
  frames = Table(["Frame", "Type", "Seconds"], [("7", ["flat", "5"]), ("10", ["arc", "-120"])])
  expect text(Map.of_pairs([("Frames", frames), ("Closures", Table(["Closure"], []))])) == """
    Frames
    ------
    Frame  Type  Seconds
    7      flat        5
    10     arc      -120

    Closures
    --------
    None.

    """
}

test "seconds as hours, minutes and seconds" {
  expect hours_minutes_seconds(0) == "0:00:00"
  expect hours_minutes_seconds(90_061) == "25:01:01"
  expect hours_minutes_seconds(-61) == "-0:01:01"
}

test "hours, minutes and seconds read back as the same time" (seconds: Int) {
  written = hours_minutes_seconds(seconds)
  parts = written.trim_prefix("-").split(':').list()
  expect parts.size == 3 and parts[1].size == 2 and parts[2].size == 2
  numbers = parts.map(part => i128(part.to_int() else panic("each part is a number")))
  expect numbers[1] < 60 and numbers[2] < 60
  total = numbers[0] * 3600 + numbers[1] * 60 + numbers[2]
  expect seconds == if written.starts_with("-") { -total } else { total }
}
