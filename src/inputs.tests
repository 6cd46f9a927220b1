import system { FakeDisk }

const closures_csv: [u8] = embed "../example/closures.csv"

// The ways in which a log may be there, and not be a plain file that can be read.
table Obstacle   | target: Str?       | message: Str {
  outside        | "../elsewhere.csv" | "log.csv links outside the night's folder. Remove the link, and copy the file into the folder"
  by_second_link | "hop.csv"          | "log.csv links outside the night's folder. Remove the link, and copy the file into the folder"
  inside         | "open.csv"         | "none"
  to_nothing     | "gone.csv"         | "night/log.csv: no such file or folder"
  to_unreadable  | "private.csv"      | "night/log.csv: access is denied"
  unreadable     | none               | "night/log.csv: access is denied"
  unsearchable   | none               | "night/log.csv: access is denied"
}

fn mistake_in_log() -> Text {
  _ = read_log("night", "log.csv", text => closures.parse(text)) catch e { return e.message }
  "none"
}

test "just a log that links outside the folder gets the advice to copy it"
    with Fs, Disk, FileInfo, FileControl = FakeDisk.new() {
  io.make_folders("night")
  for path in ["elsewhere.csv", "night/open.csv", "night/private.csv"] {
    Fs.files[path] = copy closures_csv
  }

  file_details.make_symlink("../elsewhere.csv", "night/hop.csv")
  obstacle = each(Obstacle.all)
  if obstacle.target is some(target) {
    file_details.make_symlink(system.any_path(target), "night/log.csv")
  } else {
    Fs.files["night/log.csv"] = copy closures_csv
  }

  // A file's permissions stop it from being read, and not from being looked up.
  if obstacle is :to_unreadable | :unreadable { Fs.read.answer_next(:failed(:denied)) }
  if obstacle is :unsearchable { Fs.denied = ["night/log.csv"] }

  expect mistake_in_log() == obstacle.message
}
