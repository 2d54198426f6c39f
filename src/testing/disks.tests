// Looks at the simulated server's disk, damages it, fills it and waits for it to be swept.
import server/scenarios { count_files_containing, move_clock, wait }

// The server's disk has just this much free.
pub fn leave_room_for(bytes: Int) {
  scenarios.main_host().edit_disk(disk => { disk.free_bytes = bytes })
}

pub fn bytes_of_media() -> Int {
  var total = 0
  scenarios.main_host().edit_disk(disk => {
    for path, contents in disk.files {
      if path.starts_with("data/media/") { total += contents.size }
    }
  })

  total
}

pub fn copies_of(contents: Str) -> List<Text> {
  scenarios.main_host().edit_disk(disk => {
    disk.files.keys().filter(path => disk.files[path] == contents)
  })
}

// Replaces every copy of a file on the server's disk, or with none deletes them.
pub fn damage_file(contents: Str, damaged: Str?) {
  for path in copies_of(contents) {
    if damaged is some(text) {
      scenarios.write_file(path, text)
    } else {
      scenarios.remove_file(path)
    }
  }
}

pub fn media_paths() -> List<Text> {
  scenarios.main_host().edit_disk(disk => {
    disk.files.keys().filter(path => path.starts_with("data/media/"))
  })
}

pub fn is_on_disk(contents: Str) -> Bool { count_files_containing(contents) > 0 }

// These become the only files that the server can't read or delete.
pub fn set_denied(paths: [Text]) {
  scenarios.main_host().edit_disk(disk => { disk.denied = copy paths })
}

// Moves the date on, and waits for the next sweep.
pub fn sweep_after(time: Duration) {
  move_clock(time)
  wait(11m)
}
