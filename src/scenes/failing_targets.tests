// `copy` ends and says what it didn't copy, when its target is full or fails for good.
import io
import sim
import server/scenarios { main_host, read_file, run_command, write_file }
import ../uncached { Uncached }
import ./helpers/crews { with_crew }
import ./helpers/footage { morning, paths_in, shoot }
import ./helpers/machine { FakeDrives, copy_onto, make_folder, move, put, remove_tree, set_mode }
import ./helpers/runs { at_each_file_operation, expect_success }

with Uncached = FakeDrives {}

test "a full drive is reported, and gets no part of the clip" with scenarios {
  with_crew(() => {
    write_file("card/1.mov", "x".repeat(10_000))
    main_host().edit_disk(disk => disk.free_bytes = 5_000)
    result = run_command("copy card red")
    expect result.exit_code == 1
    expect result.stdout.starts_with("not copied card/1.mov: its copy in red can't be used: ")
    expect main_host().edit_disk(disk => disk.files.count((path, _) => path.contains("1.mov"))) == 1
  })
}

test "a copy fails if its record can't be saved" with scenarios {
  with_crew(() => {
    put("1.mov", "one", ["card"])
    put("A/1.mov", "one", ["red"])
    main_host().edit_disk(disk => disk.free_bytes = 0)
    result = run_command("copy card red")
    expect result.exit_code == 1
    expect result.stdout.starts_with("not copied card: its record in red/A can't be used: ")
  })
}

// Red has the loads A and day/pm, and a file that's in no load.
fn with_two_loads(scene: fn()) {
  with_crew(() => {
    shoot([("1.mov", "am")])
    expect_success(["copy card red"])
    shoot([("2.mov", "pm")])
    expect_success(["copy card red"])
    make_folder("red/day")
    move("red/A.2", "red/day/pm")
    write_file("red/sound/3.wav", "room tone")
    scene()
  })
}

test "a copy that's shut out of its target between loads ends, and names what's left"
    with scenarios {
  with_two_loads(() => {
    move("red/day/pm", "red/A.2")
    at_each_file_operation(pause => {
      remove_tree("blue/A")
      (result, is_shut_out) = pause.run("copy red blue --wait 1s", 1s, caller => {
        if read_file("blue/A/1.mov") is none {
          sim.kill(caller)
          return false
        }

        set_mode("blue", 0)
        true
      })

      if is_shut_out == false { return :next }
      expect result.exit_code == 1
        and result.stdout.lines() == [
          "copied red/A/1.mov to blue/A/1.mov",
          "not copied red/A.2/2.mov: its copy in blue can't be used: access is denied",
          "not copied red/sound/3.wav: its copy in blue can't be used: access is denied",
          "1 clip copied, 0 already there, 2 not copied.",
        ]

      :done
    })
  })
}

// What may happen to a drive for good while it's being copied to.
type Mishap = shut | unsearchable | read_only | full | file_in_the_way | label_in_the_way

fn Mishap.befall_blue(self) {
  match self {
    :shut => set_mode("blue", 0)
    :unsearchable => set_mode("blue", 0o444)
    :read_only => set_mode("blue", 0o555)
    :full => main_host().edit_disk(disk => disk.free_bytes = 0)
    :file_in_the_way => {
      remove_tree("blue/day")
      write_file("blue/day", "")
    }
    :label_in_the_way => write_file("blue/day/.lastcopy.json", "junk")
  }
}

fn reset_blue() {
  set_mode("blue", 0o755)
  main_host().edit_disk(disk => disk.free_bytes = 1_000_000)
  main_host().run_function(
    () => for name in io.list_names("blue") {
      if not name.starts_with(".") { io.remove_tree("blue/{name}") }
    }
  )
}

test "whenever its target fails for good, copy ends and says what became of each clip"
    with scenarios {
  set_time_limit(120s)
  (mishap, source) = (each(Mishap.all), each("red", "card"))
  with_two_loads(() => {
    var has_begun = false
    at_each_file_operation(pause => {
      reset_blue()
      (result, has_befallen) =
        pause.run("copy {source} blue --wait 1s", 1s, _ => mishap.befall_blue())
      if has_befallen is none { return :done }
      if result.stdout != "" { has_begun = true }
      if not has_begun {
        expect result.exit_code == 2 and result.stderr.contains("access is denied")
        return :next
      }

      lines = result.stdout.lines()
      for path in paths_in(source) {
        expect lines.count(line => line.contains("copied {source}/{path}")) == 1
      }

      expect result.exit_code == if lines.any(line => line.starts_with("not ")) { 1 } else { 0 }
      :next
    })

    expect has_begun
  })
}

test "once it's shut out of its target, copy doesn't go on to read the rest of the card"
    with scenarios {
  is_there = each(false, true)
  with_crew(() => {
    shoot(morning)
    at_each_file_operation(pause => {
      reset_blue()
      if is_there { copy_onto("card", "blue/A") }
      (_, reads_before) = pause.run("copy card blue", 1s, _ => {
        set_mode("blue", 0)
        Uncached.read.calls.size
      })

      // It may finish with the clip and the copy that it's at.
      expect Uncached.read.calls.size <= (reads_before else return :done) + 2
      :next
    })
  })
}
