// The command line of lastcopy.
import cli
import io
import system
import ./commands
import ./copier
import ./labeling
import ./labels { Label, Name }
import ./litter
import ./pins
import ./records
import ./refusals { Refusal }
import ./safety { Rule }

// A clip is only removed by `remove_clip`, whose callers have to prove that the rule is met.
// Nothing else changes a disk, apart from saving a label, and making a copy with its folder and its
// record.
claim never uses files except [
  files.read,
  io.Folder.open_to_edit,
  io.Folder.lock,
  io.Folder.make_folders,
  pins.verify,
  pins.measure,
  pins.Verified.remove_clip,
  labeling.save_label,
  copier.copy_loose_file,
  copier.copy_part,
  records.add_to_record,
]

// Every removal rests on the locks and checks of `verify`. A `Verified` can't be copied, and holds
// those locks for as long as it exists.
claim before pins.Verified.remove_clip(verified) { pins.came_from_verify(verified) }

// Litter is never removed.
claim before pins.Verified.remove_clip(verified) { not litter.covers(verified.pins[0].spot.path) }

// Copies and clears film footage, and never removes the last good copy.
data Options {
  wait: Duration = 5m,  // how long to wait for each lock that someone else holds
  command: Command,
}

type Command =
  | label(folder: cli.File, Labeling)  // say which drive a folder is on, and who takes it home
  // copy these clips, or all, to a drive
  | copy_clips(from: cli.File, to: cli.File, clips: List<Text>)
  // say which of these cards are safe to reuse, given these drives
  | status(folders: List<cli.File>)
  // say whether every clip that these drives have a record of has enough good copies
  | check(folders: List<cli.File>)
  // remove each clip that has enough copies in the other folders
  | clear(folder: cli.File, others: List<cli.File>)

type Count = Int where 1 <= it

data Labeling {
  drive: Name,        // the name on the drive or card
  keeper: Name,       // who takes it home
  card: Bool,         // it's a camera card, so its clips never count as copies
  not_card: Bool,     // it's a drive, even if it has a card's label now
  pooled: Bool,       // it's a separate drive, though it shares a device with other pooled folders
  copies: Count = 2,  // how many other drives have to hold a clip before it may go
  keepers: Count?,    // how many people have to keep those drives (2, or 1 with --copies 1)
}
  where (keepers else 1) <= copies, "--keepers is more than --copies",
    not (card and not_card), "give --card or --not-card, but not both"

Options is cli.Cli { command as "COMMAND" }
Command is cli.Cli { copy_clips as "copy" }
Labeling is cli.Cli { drive as "--drive NAME", keeper as "--keeper NAME" }

fn Labeling.label(self) -> Label {
  rule = Rule { drives: @copies, keepers: @keepers else min(2, @copies) }
  Label { drive: @drive, keeper: @keeper, is_card: @card, is_pooled: @pooled, rule }
}

fn run(options: Options) -> Bool {
  wait = options.wait
  match options.command {
    :label(folder, given) => {
      commands.label_folder(folder.path(), given.label(), wait, given.not_card)
    }
    :copy_clips(from, to, clips) => commands.copy_clips(from.path(), to.path(), clips, wait)
    :status(folders) => commands.report_cards(folders.map(folder => folder.path()), wait)
    :check(folders) => commands.check_records(folders.map(folder => folder.path()), wait)
    :clear(folder, others) => {
      commands.clear_folder(folder.path(), others.map(other => other.path()), wait)
    }
  }
}

fn main() -> u8 {
  options = cli.read<Options>("lastcopy") catch e { return cli.report(e) }
  went_well = run(options) catch e {
    message = match e {
      Refusal(refusal) => refusal.message
      io.Error(error) => error.unquoted()
    }

    return io.report(2, "lastcopy: {system.unquoted_line(message)}")
  }

  if went_well { 0 } else { 1 }
}
