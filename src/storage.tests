// Saves fail at any call, while drives come and go under the folder's name. The test tells whose a
// folder is by watching what's in it, and shares nothing with the program's way of telling.
import random
import system { FakeDisk }
import ./testing/samples { forum }

with Fs, Disk, FileInfo, FileControl = FakeDisk.new()

// Each number picks a call, a drive or a version.
type Event =
  | good_save
  | failing_save(call: u8)
  | drop_out
  | come_back(drive: u8, version: u8)
  | empty_folder
  | backup(version: u8)
  | stranger

// What's in meeting.json and in record.md.
type Files = List<List<u8>?>

const file_names: List<Text> = ["meeting.json", "record.md"]
const most_calls_in_a_save = 64

type Machine {
  meeting: Meeting,
  // What each drive has held since its last good save. It may come back with any of those.
  drives: List<List<Files>> = [[]],
  // This is none while the folder is missing, or isn't the meeting's.
  plugged_in: Int? = 0,
  // What a good save has since replaced.
  backups: List<Files> = [],
}

fn files() -> Files { file_names.map(name => Fs.files.get("forum/{name}")) }

fn replace_folder(contents: Files) {
  io.remove_tree("forum")
  io.make_folders("forum")
  for at, name in file_names {
    if contents[at] is some(bytes) { io.save("forum/{name}", bytes) }
  }
}

fn files_of(meeting: Meeting) -> Files {
  [copy json.encode(meeting).bytes, copy record.write(meeting).bytes]
}

fn Machine.save(edit self, failing_calls: List<Int> = []) {
  @meeting.advance(1)
  before = files()
  is_disk_well = failing_calls.is_empty() and Fs.denied.is_empty()
  var is_saved = true
  Fs.failing_calls = failing_calls
  save("forum", @meeting) catch _ { is_saved = false }
  Fs.failing_calls = []

  drive = @plugged_in else {
    expect not is_saved and files() == before
    return
  }

  expect is_saved or not is_disk_well
  if is_saved {
    expect files() == files_of(@meeting)
    @backups.append(replace(edit @drives[drive], []))
  }

  if files()[0] is not none { @drives[drive].push(files()) }
}

fn Machine.apply(edit self, event: Event) {
  match event {
    :good_save => @save()
    :failing_save(call) => @save([call % most_calls_in_a_save])
    :drop_out => {
      io.remove_tree("forum")
      @plugged_in = none
    }
    :come_back(pick, version) => {
      drive = Int(pick) % @drives.size
      if @drives[drive].is_empty() { return }
      replace_folder(@drives[drive][Int(version) % @drives[drive].size])
      @plugged_in = drive
    }
    :empty_folder => {
      replace_folder([none, none])
      @drives.push([])
      @plugged_in = @drives.size - 1
    }
    :backup(version) => if not @backups.is_empty() {
      replace_folder(@backups[Int(version) % @backups.size])
      @plugged_in = none
    }
    // It differs from the latest save by just one name.
    :stranger => {
      var other = copy @meeting
      other.rename(0, "Eve")
      replace_folder(files_of(other))
      @plugged_in = none
    }
  }
}

fn Machine.new() -> Machine {
  expect open("forum") is none
  Machine { meeting: forum() }
}

test "my own folder is saved to once the disk is well, and no other is" (events: List<Event>) {
  var machine = Machine.new()
  for event in events { machine.apply(event) }
  machine.apply(:good_save)
}

// Generated events seldom fail many saves in a row.
test "that goes for a long run in which most saves fail" {
  var rng = random.new(each(1..=5)), machine = Machine.new()
  for _ in 0..300 {
    (a, b) = (u8(rng.below(256)), u8(rng.below(256)))
    machine.apply(match rng.below(100) {
      0..=59 => :failing_save(a)
      60..=69 => :good_save
      70..=87 => :come_back(a, b)
      88..=90 => :drop_out
      91..=92 => :empty_folder
      93..=96 => :backup(b)
      else => :stranger
    })
  }
}

test "a drive is known after a long run of failed saves, whichever of them it kept" {
  var machine = Machine.new()
  machine.apply(:good_save)

  // Every save writes meeting.json, and then fails.
  Fs.denied = ["forum/record.md"]
  for _ in 0..200 { machine.save() }
  Fs.denied = []

  expect machine.drives[0].size == 201
  machine.apply(:come_back(0, each(0, 1, 100, 200)))
  machine.apply(:good_save)
}

// A drive's mount point is an empty folder while the drive is out.
test "a drive is known after an empty folder has stood in for it" {
  var machine = Machine.new()
  for event in [Event.good_save, :empty_folder, :good_save, :come_back(0, 0), :good_save] {
    machine.apply(event)
  }
}
