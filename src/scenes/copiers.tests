// Several copiers at once never mix two loads.
import io
import sim
import tasks
import server/scenarios { main_host, power_loss, read_file, run_command, write_file }
import ../uncached { Uncached }
import ./helpers/crews { add_drive, with_crew }
import ./helpers/footage { footage_in, paths_in, record_in, recorded_in, sha_of, shoot }
import ./helpers/machine { FakeDrives, all_files, put, remove_tree }
import ./helpers/runs { at_each_file_operation, expect_lines, expect_success }

with Uncached = FakeDrives {}

test "two copiers of one card make one copy" with scenarios {
  with_crew(() => {
    put("1.mov", "one", ["card"])
    results = simulate(only: [], () => tasks.map_index(2, _ => run_command("copy card red")))
    expect results.all(result => result.exit_code == 0)
    expect results.count(result => result.stdout.contains("1 clip copied")) == 1
    expect read_file("red/A/1.mov") == "one" and read_file("red/A.2/1.mov") is none
  })
}

// No folder at the top of the drive has clips of two of these loads, by what it holds or records.
fn expect_unmixed(drive: Str, loads: [Map<Text, List<u8>>]) {
  tops = Set.of(all_files().filter_map((path, _) => {
    (top, rest) = (try path.strip_prefix("{drive}/")).cut('/')
    rest.map(_ => "{drive}/{top}")
  }))

  for top in tops {
    if top.contains("/Green.") { continue }  // Other files go there.
    (held, recorded) = (footage_in(top), record_in(top)?.clips else Map())
    expect loads.any(load => {
      held.all((path, contents) => load.get(path) == contents)
        and recorded.all(
          (path, digest) => load.get(path).map(bytes => sha_of(bytes)) == digest.sha256
        )
    })
  }
}

fn holds_whole(drive: Str, load: Map<Text, List<u8>>) -> Bool {
  ["A", "A.2", "A.3", "A.4"].any(name => {
    footage_in("{drive}/{name}") == load and recorded_in("{drive}/{name}") == load.keys().sorted()
  })
}

// Two cards that are both called A, and a drive with an unrecorded copy of a third. No clip
// of one has another's place, so only the rule about loads keeps them apart.
fn with_rival_loads(scene: fn([Map<Text, List<u8>>])) {
  with_crew(() => {
    add_drive("twin", "--drive A --keeper Cam --card")
    shoot([("0.ini", "25p"), ("1.mov", "am")])
    shoot([("0.ini", "25p"), ("2.mov", "pm")], "twin")
    write_file("green/A/3.mov", "eve")
    scene([footage_in("card"), footage_in("twin"), footage_in("green/A")])
  })
}

test "a second copier mixes nothing in, wherever the first is paused or killed" with scenarios {
  set_time_limit(120s)
  (first, second) = each(("card", "card"), ("card", "twin"), ("card", "green"), ("green", "card"))
  is_killed = each(false, true)
  with_rival_loads(loads => {
    at_each_file_operation(pause => {
      for folder in ["A", "A.2", "Green.2"] { remove_tree("red/{folder}") }

      // A file operation that's paused for much longer than this times out.
      (one, other) = pause.run("copy {first} red", 12s, caller => {
        if is_killed { sim.kill(caller) }
        run_command("copy {second} red")
      })

      expect (other else return :done).exit_code == 0 and (is_killed or one.exit_code == 0)
      expect_unmixed("red", loads)
      if is_killed { expect_success(["copy {first} red"]) }
      expect_unmixed("red", loads)
      expect holds_whole("red", loads[0]) and (second != "twin" or holds_whole("red", loads[1]))
      if first == second { expect paths_in("red") == ["A/0.ini", "A/1.mov"] }
      :next
    })
  })
}

test "whatever fails, copiers at once mix no loads, and one that succeeds leaves all of its own"
    with scenarios {
  with_rival_loads(loads => {
    jobs: List<Text> = ["copy card red", "copy twin red", "copy green red"]
    results = simulate(() => tasks.map(jobs, job => run_command(job)))
    power_loss()
    expect_unmixed("red", loads)
    for at in 0..2 {
      expect results[at].exit_code != 0 or holds_whole("red", loads[at])
    }
  })
}

test "whatever fails, a drive's loads and a card's stay apart" with scenarios {
  with_rival_loads(loads => {
    expect_success(["copy card blue"])
    jobs: List<Text> = ["copy blue red", "copy twin red"]
    results = simulate(() => tasks.map(jobs, job => run_command(job)))
    power_loss()
    expect_unmixed("red", loads)
    for at in 0..2 {
      expect results[at].exit_code != 0 or holds_whole("red", loads[at])
    }
  })
}

test "a copier waits for a folder only while it may be its own, and no longer than it's told"
    with scenarios {
  with_rival_loads(_ => {
    expect_success(["copy card red 0.ini"])
    _lock = main_host().run_function(() => io.lock("red/A/"))
    expect_success(["--wait 0s copy twin red", "--wait 0s copy green red"])
    expect_lines("--wait 12s copy card red 1.mov", 1, [
      "not copied card/1.mov: its copy in red is in use by someone else",
      "0 clips copied, 0 already there, 1 not copied.",
    ])
  })
}
