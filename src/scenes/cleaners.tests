// Several cleaners at once never take a clip below its rule.
import io
import tasks
import server/scenarios {
  CommandResult, main_host, power_loss, read_file, remove_file, run_command,
}
import ../main { with_machine }
import ../uncached { Uncached }
import ./helpers/crews { add_drive, add_to_pool, holders, with_crew }
import ./helpers/machine { FakeDrives, put }
import ./helpers/runs { at_each_file_operation, expect_success }

with Uncached = FakeDrives {}

// Any one of the three copies may go, but not two.
fn with_one_spare_copy(scene: fn()) {
  with_crew(() => {
    expect_success(["label green --drive Green --keeper Di"])
    put("1.mov", "one", ["red", "green", "blue"])
    scene()
  })
}

const cleaners: List<Text> = [
  "clear red green blue",
  "clear green blue red",
  "clear blue red green",
]

test "of two cleaners, exactly one removes the spare copy, wherever the first is paused"
    with scenarios {
  with_one_spare_copy(() => {
    at_each_file_operation(pause => {
      put("1.mov", "one", ["red", "green", "blue"])
      (first, second) = pause.run(cleaners[0], 1s, _ => run_command(cleaners[1]))
      expect holders("1.mov", "one").size == 2
      expect first.exit_code + (second else return :done).exit_code == 1
      :next
    })
  })
}

test "of three cleaners at once, exactly one removes the spare copy" with scenarios {
  with_one_spare_copy(() => {
    results = simulate(only: [], () => tasks.map(cleaners, command => run_command(command)))
    expect results.map(result => result.exit_code).sorted() == [0, 1, 1]
    expect holders("1.mov", "one").size == 2
  })
}

test "whatever fails, three cleaners leave the copies that the rule asks for" with scenarios {
  with_one_spare_copy(() => {
    _ = simulate(() => tasks.map(cleaners, command => run_command(command)))
    power_loss()
    expect holders("1.mov", "one").size >= 2
  })
}

test "whatever fails, a cleaner beside the copiers waits for whole copies" with scenarios {
  with_crew(() => {
    footage = "x".repeat(5_000)
    put("1.mov", footage, ["card"])
    jobs: List<Text> = ["copy card red", "copy card blue"]
    simulate(() => {
      _ = tasks.all(
        () => tasks.map(jobs, job => run_command(job)),
        () => for _ in 0..3 { _ = run_command("clear card red blue") },
      )
    })

    power_loss()
    expect read_file("card/1.mov") == footage or holders("A/1.mov", footage) == ["red", "blue"]
  })
}

// Drives with a copy of one clip each, under one rule. `bags` has a letter for each drive's keeper.
data Lineup { bags: Text, drives: Int, keepers: Int, is_pooled: Bool = false }

fn Lineup.folders(self) -> List<Text> { List.filled_by(@bags.size, at => "drive{at}") }

fn Lineup.run(self, scene: fn()) {
  with_machine(() => {
    for at, folder in @folders() {
      options =
        "--drive {folder} --keeper {Char(@bags[at])} --copies {@drives} --keepers {@keepers}"
      if @is_pooled { add_to_pool(folder, options) } else { add_drive(folder, options) }
    }

    put("1.mov", "one", @folders())
    scene()
  })
}

// Each cleaner names the other drives in an order of its own, and so prefers other copies.
fn Lineup.cleaner(self, at: Int) -> Text {
  folders = @folders()
  "clear {folders[at..].join(" ")} {folders[..at].join(" ")}"
}

fn Lineup.clear(self, at: Int) -> CommandResult { run_command(@cleaner(at)) }

fn Lineup.holders(self) -> List<Int> {
  var found = List<Int>()
  for at, folder in @folders() {
    if read_file("{folder}/1.mov") == "one" { found.push(at) }
  }

  found
}

// The rule as the spec puts it, with none of the program's code.
fn Lineup.is_enough(self, holding: [Int]) -> Bool {
  holding.size >= @drives and Set.of(holding.map(at => @bags[at])).size >= @keepers
}

// Judges the cleaners of these drives, which ran at the same time and met no faults.
fn Lineup.expect_fair_outcome(self, cleared: [Int], results: [CommandResult]) {
  left = @holders()
  expect left.size == @bags.size or @is_enough(left)
  for at in 0..@bags.size { expect left.has(at) or cleared.has(at) }
  for turn, at in cleared {
    expect results[turn].exit_code == if left.has(at) { 1 } else { 0 }

    // None gave up for no reason, or waited for one who was waiting for them.
    expect not left.has(at) or not @is_enough(left.filter(other => other != at))
    expect not results[turn].stdout.contains("in use by someone else")
  }
}

// Each has a copy to spare, which two cleaners could both take for theirs.
const tight_lineups: List<Lineup> = [
  Lineup { bags: "AA", drives: 1, keepers: 1 },
  Lineup { bags: "AAA", drives: 2, keepers: 1 },
  Lineup { bags: "AAB", drives: 2, keepers: 2 },
  Lineup { bags: "AABB", drives: 2, keepers: 2 },  // Two may go, but not from one bag.
  Lineup { bags: "AABB", drives: 3, keepers: 2 },
  Lineup { bags: "AABC", drives: 3, keepers: 3 },
  Lineup { bags: "ABCD", drives: 3, keepers: 3, is_pooled: true },
]

test "two cleaners keep any rule, wherever the first is paused" with scenarios {
  lineup = each(tight_lineups)
  (a, b) = (each(0..lineup.bags.size), each(0..lineup.bags.size))
  lineup.run(() => {
    at_each_file_operation(pause => {
      put("1.mov", "one", lineup.folders())
      (first, second) = pause.run(lineup.cleaner(a), 1s, _ => lineup.clear(b))
      lineup.expect_fair_outcome([a, b], [first, second else return :done])
      :next
    })
  })
}

test "under any rule, the copies that a removal relied on survive a power cut" with scenarios {
  lineup = each(tight_lineups)
  lineup.run(() => {
    for folder in lineup.folders()[1..] {
      remove_file("{folder}/1.mov")
      main_host().run_function(() => io.save("./{folder}/1.mov", "one", durable: false))
    }

    expect lineup.clear(0).exit_code == 0
    main_host().edit_disk(disk => disk.restart(0))
    expect lineup.is_enough(lineup.holders())
  })
}

test "a cleaner on every drive at once keeps any rule, and leaves no copy to spare" with scenarios {
  lineup = each(tight_lineups)
  everyone = List.filled_by(lineup.bags.size, at => Int(at))
  lineup.run(() => {
    results = simulate(only: [], () => tasks.map(everyone, at => lineup.clear(at)))
    lineup.expect_fair_outcome(everyone, results)
  })
}

test "whatever fails, a cleaner on every drive at once keeps any rule" with scenarios {
  lineup = each(tight_lineups)
  lineup.run(() => {
    _ = simulate(() => tasks.map_index(lineup.bags.size, at => lineup.clear(at)))
    power_loss()
    expect lineup.is_enough(lineup.holders())
  })
}

type Few = Int where 1 <= it <= 5

test "cleaners keep the rule of any lineup" (bags: [Few; 5], a: Few, b: Few, is_pooled: Bool)
    with scenarios {
  lineup = Lineup {
    bags: bags.map(bag => "{bag}").join(""),
    drives: max(a, b),
    keepers: min(a, b),
    is_pooled,
  }

  lineup.run(() => {
    results = simulate(only: [], () => tasks.map_index(5, at => lineup.clear(at)))
    lineup.expect_fair_outcome([0, 1, 2, 3, 4], results)
  })
}
