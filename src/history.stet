// The last message that each person was sent about a night, kept in the night's folder.
import codec
import io
import json { Json }
import sha256
import unicode
import ./email { Email }
import ./message { Message }

// A message is saved as unconfirmed just before the relay can take it, so that whatever happens
// next, a later run knows that it may have gone.
pub data Sent {
  to: Email,
  message: Message,
  is_confirmed: Bool,
  // If an unconfirmed message never arrived, the last that did may be any of these, newest first.
  fallbacks: List<Message> = [],
}

pub Sent is Json { is_saved = true }

// Every version that the person may have had until now is either `message` or one of its fallbacks.
pub spec fn Sent.remembers(self, earlier: Sent?) -> Bool {
  last = earlier else return true
  every had in [last.message] + last.fallbacks {
    had.version == @message.version or any kept in @fallbacks { identical(kept, had) }
  }
}

// Returns the record of a message that the relay is about to take.
pub fn Sent.unconfirmed(to: Email, message: Message, earlier: Sent?) -> Sent {
  claim result.to == to and identical(result.message, message) and not result.is_confirmed
  claim result.remembers(earlier)

  last = earlier else return Sent { to, message, is_confirmed: false }
  is_resent = last.message.version == message.version
  fallbacks = if is_resent { last.fallbacks } else { [last.message] + last.fallbacks }
  Sent { to, message, is_confirmed: false, fallbacks }
}

pub data Damaged { name: Text, reason: Text }

// Returns the records by their addresses' keys.
pub fn load(folder: Path) -> Map<Text, Sent> {
  claim if succeeds {
    every key, sent in result { sent.to.key() == key }
  }

  var records = Map<Text, Sent>()
  for name in record_names(folder) {
    sent = read_record(folder, name)
    if name == file_name(sent.to.key()) {
      records[sent.to.key()] = sent
    } else if name == file_name(unicode.lower(sent.to.address.as_str())) {
      // Earlier releases had this key. A record that's been saved since takes this one's place.
      if not records.has(sent.to.key()) { records[sent.to.key()] = sent }
    } else {
      fail Damaged { name, reason: "it has been renamed" }
    }
  }

  records
}

// Returns the paths of the files in sent/ for each of these keys. A record that an earlier release
// named stays beside any that replaced it, and would count again if just that one were removed.
pub fn paths_of(folder: Path, keys: Set<Text>) -> Map<Text, List<Text>> {
  var paths = Map<Text, List<Text>>()
  for name in record_names(folder) {
    key = read_record(folder, name).to.key()
    if keys.has(key) { paths.get_or_insert(key, []).push("{path_of(folder, name)}") }
  }

  paths
}

fn record_names(folder: Path) -> List<Text> {
  // A link to nothing, in place of the folder or its sent/, may hide what was mailed.
  was_never_mailed = io.stat(folder) is not none and io.stat_no_follow("{folder}/sent") is none
  if was_never_mailed { return [] }

  io.list_names("{folder}/sent").filter(name => name.ends_with(".json"))
}

fn read_record(folder: Path, name: Str) -> Sent {
  json.decode_saved<Sent>(io.read(path_of(folder, name))) catch json.Error(e) {
    fail Damaged { name, reason: "{e}" }
  }
}

pub fn save(folder: Path, sent: Sent) {
  io.make_folders("{folder}/sent")
  io.save(path_of(folder, file_name(sent.to.key())), json.encode(sent))
}

// Puts back the record from before a message that's known not to have gone.
pub fn restore(folder: Path, to: Email, earlier: Sent?) {
  if earlier is some(sent) {
    save(folder, sent)
  } else {
    io.remove(path_of(folder, file_name(to.key())))
  }
}

fn path_of(folder: Path, name: Str) -> Path { "{folder}/sent/{name}" }

// An address may have a slash, or be too long for a file's name.
fn file_name(key: Str) -> Text { "{codec.hex(sha256.sha256(key))}.json" }
