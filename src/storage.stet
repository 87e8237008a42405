// A meeting's folder. meeting.json is what the program resumes from, and record.md is for people.
import error
import io
import json
import ./meeting { Meeting }
import ./record

// The folder that this run has locked, and the meeting that it last read or wrote there. A lock
// stays with its folder when that's renamed or removed, so the path alone doesn't say which it is.
shared type Holding { lock: io.Lock? = none, folder: io.Stat? = none, meeting: Meeting? = none }

// Saves are made in the screen's task, which can change outside state only through a port.
shared port Held = Holding { keep_lock, is_locked, remember, is_ours }
default Held = Holding {}

fn Holding.keep_lock(edit self, take lock: io.Lock, folder: io.Stat) {
  @lock = lock
  @folder = folder
}

fn Holding.is_locked(self, folder: io.Stat) -> Bool {
  @folder is some(locked) and locked.is_same_file(folder)
}

fn Holding.remember(edit self, take meeting: Meeting?) { @meeting = meeting }
fn Holding.is_ours(self, meeting: Meeting) -> Bool { @meeting == meeting }

// Keeps other copies of the program out of the folder from now on, and returns its saved meeting.
pub fn open(folder: Path) -> Meeting? {
  io.make_folders(folder)
  (lock, locked) = lock_folder(folder)
  Held.keep_lock(take lock, locked)
  saved = load(folder)
  Held.remember(saved)
  saved
}

fn lock_folder(path: Path) -> (io.Lock, io.Stat) {
  folder = io.Folder.open_to_edit(path)
  lock = folder.lock(0s) catch io.Error { reason: :busy, .. } {
    fail error.other("that folder is already open in another terminal")
  }

  (lock, folder.stat() else fail io.error(path, :missing))
}

// The path may have come to lead to another folder, as when a drive is pulled out and put back.
// That one is taken over only if no other meeting would be lost.
fn hold_folder(folder: Path) {
  if io.stat(folder) is some(found) and Held.is_locked(found) { return }

  (lock, locked) = lock_folder(folder)
  if load(folder) is some(found) and not Held.is_ours(found) {
    fail error.other("a different meeting is in that folder now")
  }

  Held.keep_lock(take lock, locked)
}

// Returns none if the meeting is new.
fn load(folder: Path) -> Meeting? {
  // What `save` wrote reads back as the same meeting, and is never refused.
  claim every io.read(_, _) returned contents {
    every saved: Meeting {
      if json.spells(contents, saved) { succeeds and result == saved }
    }
  }

  contents = io.read("{folder}/meeting.json") catch io.Error { reason: :missing, .. } {
    if io.exists("{folder}/record.md") {
      fail error.other("that folder has a record.md but no meeting.json, so choose another")
    }

    return none
  }

  json.decode_saved<Meeting>(contents) catch e {
    fail error.other("meeting.json doesn't hold a valid meeting: {e}")
  }
}

// Reads a roster or an agenda.
pub fn read_list(file: Path) -> Text { io.read_text(file) }

// The meeting goes first, since the record can be made again from it.
pub fn save(folder: Path, meeting: Meeting) {
  claim if succeeds {
    any io.save(_, contents, _) returned _ { json.spells(contents, meeting) }
  }

  hold_folder(folder)
  io.save("{folder}/meeting.json", json.encode(meeting))
  Held.remember(meeting)

  // A slow disk leaves time for the folder to change between the two.
  hold_folder(folder)
  io.save("{folder}/record.md", record.write(meeting))
}
