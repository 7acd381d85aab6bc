// Runs commands and judges them, also with a pause or a failure at each file operation.
import sim
import server/scenarios { CommandResult, main_host, run_command }
import ./machine { all_files }

pub fn expect_success(commands: [Str]) {
  for command in commands { expect run_command(command).exit_code == 0 }
}

pub fn expect_lines(command: Str, exit_code: Int, lines: [Str]) {
  expect run_command(command) == CommandResult { exit_code, stdout: lines.join("\n") + "\n" }
}

pub fn expect_refusal(command: Str, words: Str) {
  before = all_files()
  result = run_command(command)
  expect result.exit_code == 2 and result.stdout == ""
  expect result.stderr.contains(words)
  expect all_files() == before
}

pub const all_is_well = "Every recorded clip has enough copies."
pub const all_is_not_well = "NOT every clip is known to have enough copies."

// One of a command's file operations, counted from 1.
pub data Pause { operation: Int }

// Runs the command, and holds it at this operation while `meanwhile` runs, for `timeout` at most.
// `meanwhile` gets the process to kill. Its result is none if the command ended before the pause.
pub fn Pause.run<T>(
  self,
  command: Str,
  timeout: Duration,
  meanwhile: concurrent fn(Int) -> T,
) -> (CommandResult, T?) {
  sim.pause_at_file_operation(@operation, timeout, () => run_command(command), meanwhile)
}

pub type Round = next | done

// Plays a round for each file operation in turn, until one says that it's done.
pub fn at_each_file_operation(play: fn(Pause) -> Round) {
  var operation = 1
  while play(Pause { operation }) is :next { operation += 1 }

  // Every command has more than this, so the rounds didn't end before it had begun its work.
  expect operation > 30
}

// Runs the command with its first file call failing, then its second and so on, and at last with no
// failure. Returns how many calls it has.
pub fn fail_each_call(command: Str, judge: fn(CommandResult)) -> Int {
  var good_calls = 0
  loop {
    main_host().edit_disk(disk => disk.failing_calls = [good_calls])
    result = run_command(command)
    has_failed = main_host().edit_disk(disk => replace(edit disk.failing_calls, []).is_empty())
    judge(result)
    if not has_failed { return good_calls }
    good_calls += 1
  }
}
