// The hidden file in a load's folder that says which card it came from, and what was on that card.
//
// It's a line of JSON and then that line's SHA-256, so damage that still reads as JSON shows too.
import codec
import io
import json { Json }
import sha256
import system { FsError }
import unicode
import ./digests { Digest }
import ./labels { Name }
import ./litter
import ./paths { join }

pub const file_name = ".lastcopy.record"

// `cards` has more than one name if several cards had the same clips. `clips` is by path, below the
// record's folder.
pub data Record { cards: Cards, clips: Map<Text, Digest> = Map() }
pub type Cards = List<Name> where it.size > 0
pub Record is Json { is_saved = true }

// A blank record only reserves its folder, until a card's checksums are known.
pub fn Record.is_blank(self) -> Bool { @clips.is_empty() }

pub fn is_named(cards: [Name], card: Str) -> Bool {
  cards.any(known => unicode.name_key(known) == unicode.name_key(card))
}

// Adds the cards and the paths that it lacks.
pub fn Record.extend(edit self, other: Record) {
  // No entry is lost or changed, and each path of the other has one afterward.
  claim every path: Text {
    @clips.get(path) == ((old @clips).get(path) else other.clips.get(path))
  }

  for card in other.cards {
    if not is_named(@cards, card) { @cards.push(card) }
  }

  for path, digest in other.clips {
    if not @clips.has(path) { @clips[path] = digest }
  }
}

pub type BadRecord = damaged | unreadable(FsError)

fn Record.encode(self) -> Text {
  line = json.encode(self)
  "{line}\n{seal(line)}"
}

fn decode(saved: [u8]) -> Record {
  (line, rest) = saved.cut('\n')
  if rest != seal(line).bytes { fail BadRecord.damaged }
  json.decode_saved<Record>(line) catch _ { fail BadRecord.damaged }
}

fn seal(line: [u8]) -> Text { "{codec.hex(sha256.sha256(line))}\n" }

// Returns none if the folder has no record.
pub fn read_record(drive: io.Folder, folder: Str) -> Record? {
  saved = drive.read(join(folder, file_name)) catch e {
    match e.reason {
      :missing => return none
      :is_folder | :link | :not_file => fail BadRecord.damaged
      else => fail BadRecord.unreadable(e.reason)
    }
  }

  decode(saved)
}

// An earlier release recorded litter. Those entries stay in the file, but nothing goes by them.
pub fn read_without_litter(drive: io.Folder, folder: Str) -> Record? {
  // Every other entry is there, as it was saved.
  claim if succeeds {
    any read_record(_, from) returned found {
      from == folder
        and if found is some(saved) {
          result is some(kept) and every path: Text {
            kept.clips.get(path) == if litter.covers(path) { none } else { saved.clips.get(path) }
          }
        }
    }
  }

  var record = try read_record(drive, folder)
  record.clips.retain((path, _) => not litter.covers(path))
  record
}

// Adds to a folder's record, or makes one. The caller has to hold the folder's exclusive lock.
pub fn add_to_record(drive: io.Folder, folder: Str, addition: Record) {
  // This replaces only the record, and only with one that has every entry that it had.
  claim before io.Folder.save(_, path, contents, _) {
    path == join(folder, file_name) and any Record.encode returned text { text.bytes == contents }
  }

  claim before Record.encode(saved) {
    any read_record(_, from) returned found {
      from == folder
        and if found is some(earlier) {
          every path: Text {
            if earlier.clips.has(path) { saved.clips.get(path) == earlier.clips.get(path) }
          }
        }
    }
  }

  claim never uses files except [files.read, io.Folder.make_folders, io.Folder.save, io.Folder.sync]

  found = read_record(drive, folder) catch bad {
    fail drive.error(join(folder, file_name), if bad is :unreadable(why) { why } else { :changed })
  }

  var record = Record { cards: addition.cards }
  if found is some(earlier) and not earlier.is_blank() { record = copy earlier }
  record.extend(addition)

  // Whoever made the folder or the record may have been killed before they were on the disk.
  drive.make_folders(folder)
  if found == record { return drive.sync(folder) }
  drive.save(join(folder, file_name), record.encode())
}
