// A meeting's folder. meeting.json is what the program resumes from, and record.md is for people.
import error
import io
import json
import sha256 { sha256 }
import ./meeting { Meeting }
import ./record

// The hash of a meeting's JSON. It stands for the whole meeting, since a disk that fails for hours
// leaves thousands to remember.
type Digest = [u8; 32]

data Encoded { text: Text, digest: Digest }

fn encode(meeting: Meeting) -> Encoded {
  text = json.encode(meeting)
  Encoded { digest: sha256(text), text }
}

// A folder that this run has held is known again by the digest of the meeting that's in it. These
// are of its last good save and of every one begun there since, as a save that fails may still have
// reached the disk.
data KnownFolder { digests: List<Digest> }

// The folder that this run has locked, and those that it had locked before. A lock stays with its
// folder when that's renamed or removed, so the path alone doesn't say which it is.
shared type Holding {
  lock: io.Lock? = none,
  folder: io.Stat? = none,
  known: List<KnownFolder> = [],
  // The locked folder's position in `known`.
  current: Size = 0,
}

// Saves are made in the screen's task, which can change outside state only through a port.
shared port Held = Holding { accept, is_locked, begin_save, finish_save }

default Held = Holding {}

// Keeps the lock of a folder that's this run's to save to, and returns false for any other.
// `found` is the digest of the meeting that's in it. The run's first folder is its own whatever is
// there, and so is an empty one. Any other has to be known.
fn Holding.accept(edit self, take lock: io.Lock, folder: io.Stat, found: Digest?) -> Bool {
  if found is some(digest) and not @known.is_empty() {
    @current = @known.find_where(known => known.digests.has(digest)) else return false
  } else {
    @known.push(KnownFolder { digests: if found is some(digest) { [digest] } else { [] } })
    @current = @known.size - 1
  }

  @lock = lock
  @folder = folder
  true
}

fn Holding.is_locked(self, folder: io.Stat) -> Bool {
  @folder is some(locked) and locked.is_same_file(folder)
}

fn Holding.begin_save(edit self, digest: Digest) { @known[@current].digests.push(digest) }
fn Holding.finish_save(edit self, digest: Digest) { @known[@current].digests = [digest] }

// Keeps other copies of the program out of the folder from now on, and returns its saved meeting.
pub fn open(folder: Path) -> Meeting? {
  io.make_folders(folder)
  take_over(folder)
}

// Locks whichever folder the path leads to now, and returns the meeting that's in it. It fails if
// saving there would lose another meeting.
fn take_over(folder: Path) -> Meeting? {
  (lock, locked) = lock_folder(folder)
  found = load(folder)
  if not Held.accept(take lock, locked, found.map(meeting => encode(meeting).digest)) {
    fail error.other("a different meeting is in that folder now")
  }

  found
}

fn lock_folder(path: Path) -> (io.Lock, io.Stat) {
  folder = io.Folder.open_to_edit(path)
  lock = folder.lock(0s) catch io.Error { reason: :busy, .. } {
    fail error.other("that folder is already open in another terminal")
  }

  (lock, folder.stat() else fail io.error(path, :missing))
}

fn is_held(folder: Path) -> Bool { io.stat(folder) is some(found) and Held.is_locked(found) }

// Returns none if the meeting is new.
fn load(folder: Path) -> Meeting? {
  // What `save` wrote reads back as the same meeting, and is never refused.
  claim every io.read(_, _) returned contents {
    every saved: Meeting {
      if json.spells(contents, saved) { succeeds and result == saved }
    }
  }

  contents = io.read("{folder}/meeting.json") catch io.Error { reason: :missing, .. } {
    if io.exists("{folder}/record.md") {
      fail error.other("that folder has a record.md but no meeting.json, so choose another")
    }

    return none
  }

  json.decode_saved<Meeting>(contents) catch e {
    fail error.other("meeting.json doesn't hold a valid meeting: {e}")
  }
}

// Reads a roster or an agenda. It's here because package.stet lets no other module use files.
pub fn read_list(file: Path) -> Text { io.read_text(file) }

// The meeting goes first, since the record can be made again from it.
pub fn save(folder: Path, meeting: Meeting) {
  claim if succeeds {
    any io.save(_, contents, _) returned _ { json.spells(contents, meeting) }
  }

  encoded = encode(meeting)
  loop {
    // The path may have come to lead to another folder, as when a drive is pulled out and put back.
    if not is_held(folder) { _ = take_over(folder) }
    Held.begin_save(encoded.digest)
    io.save("{folder}/meeting.json", encoded.text)

    // A slow disk leaves time for the folder to change, and the new one needs both files.
    if is_held(folder) { break }
  }

  io.save("{folder}/record.md", record.write(meeting))
  Held.finish_save(encoded.digest)
}
