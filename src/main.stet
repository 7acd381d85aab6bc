// The command line of lastcopy.
import cli
import io
import printf
import system
import ./labels { Label, Name }
import ./places
import ./safety { Rule }

// Copies and clears film footage, and never removes the last good copy.
data Options {
  wait: Duration = 5m,  // how long to wait for each lock that someone else holds
  command: Command,
}

type Command =
  | label(folder: cli.File, Labeling)  // say which drive a folder is on, and who takes it home

type Count = Int where 1 <= it

data Labeling {
  drive: Name,        // the name on the drive or card
  keeper: Name,       // who takes it home
  card: Bool,         // it's a camera card, so its clips never count as copies
  pooled: Bool,       // it's a separate drive, though it shares a device with other pooled folders
  copies: Count = 2,  // how many other drives have to hold a clip before it may go
  keepers: Count?,    // how many people have to keep those drives (2, or 1 with --copies 1)
} where (keepers else 1) <= copies, "--keepers is more than --copies"

Options is cli.Cli { command as "COMMAND" }
Labeling is cli.Cli { drive as "--drive NAME", keeper as "--keeper NAME" }

const all_done: u8 = 0
const could_not_start: u8 = 2

// File names may hold anything, so no line reaches the terminal as it is.
fn say(line: Str) { Console.print(printf.replace_control_chars(line)) }

fn label_folder(path: Path, labeling: Labeling, wait: Duration) -> u8 {
  rule = Rule { drives: labeling.copies, keepers: labeling.keepers else min(2, labeling.copies) }
  label = Label {
    drive: labeling.drive,
    keeper: labeling.keeper,
    is_card: labeling.card,
    is_pooled: labeling.pooled,
    rule,
  }

  places.save_label(path, label, wait)
  say("{path.display()} is {label.describe()}. A clip needs {rule.describe()}.")
  all_done
}

fn run(options: Options) -> u8 {
  match options.command {
    :label(folder, labeling) => label_folder(folder.path(), labeling, options.wait)
  }
}

fn main() -> u8 {
  options = cli.read<Options>("lastcopy") catch e { return cli.report(e) }
  run(options) catch e {
    io.report(could_not_start, "lastcopy: {system.unquoted_line("{e}")}")
  }
}
