// A meeting's folder. meeting.json is what the program resumes from, and record.md is for people.
import error
import io
import json
import sha256 { sha256 }
import ./meeting { Meeting }
import ./record

// Stands for a whole meeting, since a disk that fails for hours leaves thousands to remember.
type Digest = [u8; 32]

// The folder that this run has locked. A lock stays with its folder when that's renamed or removed,
// so the path alone doesn't say which it is.
shared type Holding {
  lock: io.Lock? = none,
  folder: io.Stat? = none,
  // For each folder that this run has held, the meetings that may be in it. Those are its last good
  // save and every one begun there since, as a save that fails may still have reached the disk.
  versions: List<List<Digest>> = [],
  // The locked folder's position in that list.
  current: Size = 0,
}

// Saves are made in the screen's task, which can change outside state only through a port.
shared port Held = Holding {
  keep_lock,
  is_locked,
  find_folder,
  add_folder,
  begin_save,
  finish_save,
}

default Held = Holding {}

fn Holding.keep_lock(edit self, take lock: io.Lock, folder: io.Stat, position: Size) {
  @lock = lock
  @folder = folder
  @current = position
}

fn Holding.is_locked(self, folder: io.Stat) -> Bool {
  @folder is some(locked) and locked.is_same_file(folder)
}

fn Holding.find_folder(self, found: Digest) -> Size? {
  @versions.find_where(versions => versions.has(found))
}

fn Holding.add_folder(edit self, take versions: List<Digest>) -> Size {
  @versions.push(versions)
  @versions.size - 1
}

fn Holding.begin_save(edit self, version: Digest) { @versions[@current].push(version) }
fn Holding.finish_save(edit self, version: Digest) { @versions[@current] = [version] }

// Keeps other copies of the program out of the folder from now on, and returns its saved meeting.
pub fn open(folder: Path) -> Meeting? {
  io.make_folders(folder)
  (lock, locked) = lock_folder(folder)
  saved = load(folder)
  position =
    Held.add_folder(if saved is some(meeting) { [sha256(json.encode(meeting))] } else { [] })
  Held.keep_lock(take lock, locked, position)
  saved
}

fn lock_folder(path: Path) -> (io.Lock, io.Stat) {
  folder = io.Folder.open_to_edit(path)
  lock = folder.lock(0s) catch io.Error { reason: :busy, .. } {
    fail error.other("that folder is already open in another terminal")
  }

  (lock, folder.stat() else fail io.error(path, :missing))
}

fn is_held(folder: Path) -> Bool { io.stat(folder) is some(found) and Held.is_locked(found) }

// The path may have come to lead to another folder, as when a drive is pulled out and put back.
// That one is taken over only if no other meeting would be lost.
fn hold_folder(folder: Path) {
  if is_held(folder) { return }

  (lock, locked) = lock_folder(folder)
  position = match load(folder) {
    some(found) => Held.find_folder(sha256(json.encode(found)))
      else fail error.other("a different meeting is in that folder now")
    none => Held.add_folder([])
  }

  Held.keep_lock(take lock, locked, position)
}

// Returns none if the meeting is new.
fn load(folder: Path) -> Meeting? {
  // What `save` wrote reads back as the same meeting, and is never refused.
  claim every io.read(_, _) returned contents {
    every saved: Meeting {
      if json.spells(contents, saved) { succeeds and result == saved }
    }
  }

  contents = io.read("{folder}/meeting.json") catch io.Error { reason: :missing, .. } {
    if io.exists("{folder}/record.md") {
      fail error.other("that folder has a record.md but no meeting.json, so choose another")
    }

    return none
  }

  json.decode_saved<Meeting>(contents) catch e {
    fail error.other("meeting.json doesn't hold a valid meeting: {e}")
  }
}

// Reads a roster or an agenda.
pub fn read_list(file: Path) -> Text { io.read_text(file) }

// The meeting goes first, since the record can be made again from it.
pub fn save(folder: Path, meeting: Meeting) {
  claim if succeeds {
    any io.save(_, contents, _) returned _ { json.spells(contents, meeting) }
  }

  encoded = json.encode(meeting)
  version = sha256(encoded)
  loop {
    hold_folder(folder)
    Held.begin_save(version)
    io.save("{folder}/meeting.json", encoded)

    // A slow disk leaves time for the folder to change, and the new one needs both files.
    if is_held(folder) { break }
  }

  io.save("{folder}/record.md", record.write(meeting))
  Held.finish_save(version)
}
