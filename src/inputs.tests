import system { FakeDisk }
import ./email { Email }
import ./message { Message }

const closures_csv: [u8] = embed "../example/closures.csv"

// The ways in which a log may be there, and not be a plain file that can be read.
table Obstacle   | target: Str?       | message: Str {
  outside        | "../elsewhere.csv" | "log.csv links outside the night's folder. Remove the link, and copy the file into the folder"
  by_second_link | "hop.csv"          | "log.csv links outside the night's folder. Remove the link, and copy the file into the folder"
  inside         | "open.csv"         | "none"
  to_nothing     | "gone.csv"         | "night/log.csv: no such file or folder"
  to_unreadable  | "private.csv"      | "night/log.csv: access is denied"
  unreadable     | none               | "night/log.csv: access is denied"
  unsearchable   | none               | "night/log.csv: access is denied"
}

fn mistake_in_log() -> Text {
  _ = read_log("night", "log.csv", text => closures.parse(text)) catch e { return e.message }
  "none"
}

test "just a log that links outside the folder gets the advice to copy it"
    with Fs, Disk, FileInfo, FileControl = FakeDisk.new() {
  io.make_folders("night")
  for path in ["elsewhere.csv", "night/open.csv", "night/private.csv"] {
    Fs.files[path] = copy closures_csv
  }

  file_details.make_symlink("../elsewhere.csv", "night/hop.csv")
  obstacle = each(Obstacle.all)
  if obstacle.target is some(target) {
    file_details.make_symlink(system.any_path(target), "night/log.csv")
  } else {
    Fs.files["night/log.csv"] = copy closures_csv
  }

  // A file's permissions stop it from being read, and not from being looked up.
  if obstacle is :to_unreadable | :unreadable { Fs.read.answer_next(:failed(:denied)) }
  if obstacle is :unsearchable { Fs.denied = ["night/log.csv"] }

  expect mistake_in_log() == obstacle.message
}

// What may be found in place of a name on the way to a record. The original has moved to "moved".
table StandIn       | target: Str? {
  good_link         | "moved"
  broken_link       | "gone"
  link_to_broken    | "broken"
  link_into_nothing | "gone/deeper"
  link_to_file      | "file"
  link_through_file | "file/deeper"
  link_to_itself    | "loop"
  link_outside      | "/elsewhere"
  plain_file        | none
}

test "a night that was mailed has its record or a mistake, whatever is in the way"
    with Fs, Disk, FileInfo, FileControl = FakeDisk.new() {
  date = time.Date.parse("2027-01-06") else panic("that's a date")
  io.make_folders("semester/night")
  expect read_history("semester/night", date).is_empty()

  to = Email.parse("ann@example.org") else panic("that's an address")
  message = Message { night: date, version: 1, report: Map() }
  history.save("semester/night", Sent { to, message, is_confirmed: true })
  (parent, name) = each(
    ("semester", "night"),
    ("semester/night", "sent"),
    ("semester/night/sent", io.list_names("semester/night/sent")[0][..]),
  )

  folder = system.any_path(parent)
  io.rename("{folder}/{name}", "{folder}/moved")
  io.save("{folder}/file", "")
  file_details.make_symlink("gone", "{folder}/broken")
  file_details.make_symlink("loop", "{folder}/loop")
  stand_in = each(StandIn.all)
  if stand_in.target is some(target) {
    file_details.make_symlink(system.any_path(target), "{folder}/{name}")
  } else {
    io.save("{folder}/{name}", "")
  }

  if stand_in is :good_link {
    expect read_history("semester/night", date).keys() == [to.key()]
  } else {
    expect read_history("semester/night", date) fails BadInput { .. }
  }
}
