// Reads the files in a night's or a semester's folder, and words any mistake in them for the user.
import file_details
import io
import time
import ./closures
import ./exposures
import ./grants { Grant }
import ./history { Sent }
import ./night { Night }
import ./rows { BadLine }
import ./schedule

// A mistake in what the command was given.
pub data BadInput { message: Text }

fn read_log<T: Owned>(
  folder: Path,
  name: Str,
  parse: fn(Str) -> T fails BadLine,
  owner: Str = "night",
) -> T {
  text = io.read_text("{folder}/{name}") catch e {
    if e.reason is :denied and links_outside(folder, name) {
      advice = "Remove the link, and copy the file into the folder"
      fail BadInput { message: "{name} links outside the {owner}'s folder. {advice}" }
    }

    fail BadInput { message: "{e.unquoted()}" }
  }

  parse(text) catch e {
    fail BadInput { message: "{name}, line {e.line}: {e.message}" }
  }
}

// Reading such a link is denied, just as reading a file with the wrong permissions is.
pub fn links_outside(folder: Path, name: Str) -> Bool uses files.read {
  // In a folder that can't be searched, resolving any name is denied.
  stat = io.stat_no_follow("{folder}/{name}") catch _ { return false }
  if stat?.kind != :link { return false }

  _ = file_details.resolve_inside(folder, name, :follow) catch e { return e.reason is :denied }
  false
}

pub fn read_grants(folder: Path) -> List<Grant> {
  read_log(folder, "grants.csv", text => grants.parse(text), owner: "semester")
}

// Only a night in a semester is given its `allocations`.
pub fn read_night(folder: Path, allocations: Map<Text, i128>? = none) -> Night {
  claim if succeeds and allocations is some(left) {
    every account in result.accounts { left.get(account.id) == account.proposal.allocation }
  }

  proposals = read_log(folder, "schedule.csv", text => schedule.parse(text, allocations))
  taken = read_log(folder, "exposures.csv", text => exposures.parse(text, proposals))
  closed = read_log(folder, "closures.csv", text => closures.parse(text))
  night.settle(proposals, taken, closed)
}

pub fn read_history(folder: Path, date: time.Date) -> Map<Text, Sent> {
  records = history.load(folder) catch e {
    fail BadInput {
      message: match e {
        io.Error(reason) => "{reason.unquoted()}"
        history.Damaged(file) => "sent/{file.name} is damaged: {file.reason}"
      },
    }
  }

  // Either the date is mistyped, or the folder was copied from another night's.
  for _, sent in records {
    if sent.message.night != date {
      fail BadInput { message: "sent/ records the night of {sent.message.night}, and not {date}" }
    }
  }

  records
}
