// A meeting's folder. meeting.json is what the program resumes from, and record.md is for people.
import error
import io
import json
import ./meeting { Meeting }
import ./record

// Keeps other copies of the program out of the folder until the result is dropped.
pub fn claim_folder(folder: Path) -> io.Lock {
  io.make_folders(folder)
  io.lock("{folder}/", 0s) catch io.Error { reason: :busy, .. } {
    fail error.other("this meeting is already open in another terminal")
  }
}

// Returns none if the meeting is new.
pub fn load(folder: Path) -> Meeting? {
  // What `save` wrote reads back as the same meeting, and is never refused.
  claim every io.read(_, _) returned contents {
    every saved: Meeting {
      if json.spells(contents, saved) { succeeds and result == saved }
    }
  }

  contents = io.read("{folder}/meeting.json") catch io.Error { reason: :missing, .. } {
    if io.exists("{folder}/record.md") {
      fail error.other("that folder has a record.md but no meeting.json, so choose another")
    }

    return none
  }

  json.decode_saved<Meeting>(contents) catch e {
    fail error.other("meeting.json doesn't hold a valid meeting: {e}")
  }
}

pub fn read_roster(file: Path) -> Text { io.read_text(file) }

// The meeting goes first, since the record can be made again from it.
pub fn save(folder: Path, meeting: Meeting) {
  claim if succeeds {
    any io.save(_, contents, _) returned _ { json.spells(contents, meeting) }
  }

  io.save("{folder}/meeting.json", json.encode(meeting))
  io.save("{folder}/record.md", record.write(meeting))
}
