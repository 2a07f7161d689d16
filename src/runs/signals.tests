// Whole runs that are stopped by a signal.

import unix { SignalKind }
import server/scenarios { HostProcess, read_file, start_command }
import ./helpers { small, with_files }

// Starts a run that saves the map, on a disk whose syncs each take this long.
fn with_slow_save(sync_time: Duration, scene: fn(HostProcess)) {
  with_files([("small.txt", small)], () => {
    scenarios.set_disk_fault(:slow(sync_time), optional: true)
    scene(start_command("small.txt --save next.txt"))
  })
}

fn file_names() -> List<Text> {
  scenarios.main_host().edit_disk(disk => disk.files.keys().sorted())
}

fn expect_whole_map_or_nothing() {
  if read_file("next.txt") is some(saved) {
    expect saved == "segments: 7\n{small}" and file_names() == ["next.txt", "small.txt"]
  } else {
    expect file_names() == ["small.txt"]
  }
}

test "Ctrl-C in the middle of a save leaves no hidden file" with scenarios {
  with_slow_save(1s, run => {
    scenarios.wait(500ms)
    expect file_names().size == 2 and read_file("next.txt") is none

    run.signal(:int)
    expect run.wait_for_exit(2s) == 130
    expect_whole_map_or_nothing()
  })
}

// The signal comes before, during or after each of the save's two syncs.
test "a signal at any time leaves the whole map or nothing, however slow the disk" with scenarios {
  (signal, exit_code) = each((SignalKind.int, 130), (:term, 143), (:hup, 129))
  sync_time = each(100ms, 10m)
  delay = sync_time * each(0..10) / 4
  with_slow_save(sync_time, run => {
    scenarios.wait(delay)
    if run.exit_code() is some(code) {
      expect code == 0 and read_file("next.txt") is not none
    } else {
      run.signal(signal)
      expect run.wait_for_exit(sync_time * 2) == exit_code
      expect run.stdout() == "" and run.stderr() == ""
    }

    expect_whole_map_or_nothing()
  })
}

test "a second Ctrl-C doesn't wait for the disk" with scenarios {
  with_slow_save(10m, run => {
    for _ in 0..2 {
      scenarios.wait(1s)
      run.signal(:int)
    }

    expect run.wait_for_exit(1s) == 130 and read_file("next.txt") is none
  })
}
