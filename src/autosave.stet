// Saving the meeting as it goes. The room won't wait for a full disk, so the meeting goes on after
// a failure, and the save is tried again.
import ./meeting { Meeting }
import ./storage

// The clock is part of the meeting, so there's always something new to save.
pub const save_interval = 1s

const longest_rest = 5s

pub type Autosave {
  // Why the latest save failed, if it did.
  pub readonly failure: Text? = none,
  rests_until: MonotonicTime? = none,
}

pub fn Autosave.new() -> Autosave { Autosave {} }

// No key is read during a save, or while another is due. So each is followed by a rest as long as
// it took, or a slow disk would shut the keys out altogether. The rest has a limit, since nothing
// is saved during it, and a disk that hung once may be well again.
pub fn Autosave.save_unless_resting(edit self, folder: Path, meeting: Meeting) {
  started = Clock.monotonic()
  if @rests_until is some(rested) and started < rested { return }

  @failure = none
  storage.save(folder, meeting) catch e { @failure = "{e}" }
  ended = Clock.monotonic()
  @rests_until = ended + min(ended - started, longest_rest)
}
