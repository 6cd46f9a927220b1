test "words line up on the left, and numbers on the right" {
  frames = Table(["Frame", "Type", "Seconds"], [("7", ["flat", "5"]), ("10", ["arc", "-120"])])
  expect text(Map.of_pairs([("Frames", frames), ("Closures", Table(["Closure"], []))])) == """
    Frames
    ------
    Frame  Type  Seconds
    7      flat        5
    10     arc      -120

    Closures
    --------
    None.

    """
}

test "seconds as hours, minutes and seconds" {
  expect hours_minutes_seconds(0) == "0:00:00"
  expect hours_minutes_seconds(90_061) == "25:01:01"
  expect hours_minutes_seconds(-61) == "-0:01:01"
}
