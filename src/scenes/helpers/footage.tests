// The clips and records on those cards and drives.
import codec
import io
import sha256
import server/scenarios { main_host, remove_file, write_file }
import ../../digests { Digest }
import ../../paths
import ../../records
import ../../scans
import ./machine { all_files }

// Two loads of one card, which share a name and the camera's index.
pub const morning: [(Str, Str)] = [
  ("1.mov", "am one\n"),
  ("2.mov", "am two\n"),
  ("cam.ini", "25p\n"),
]

pub const evening: [(Str, Str)] = [
  ("1.mov", "pm one\n"),
  ("3.mov", "pm three\n"),
  ("cam.ini", "25p\n"),
]

// No two pieces of it are alike, so one that's written in the wrong place shows.
pub fn footage_of(size: Size) -> List<u8> { List.filled_by(size, at => u8(at % 251)) }

// What one drive has under the clip's name.
pub table Holding | contents: Str {
  nothing         | ""
  good            | "take"
  damaged         | "tale"
  cut_short       | "ta"
}

// Formats the card, and shoots these clips.
pub fn shoot(clips: [(Str, Str)], card: Str = "card") {
  for path, _ in footage_in(card) { remove_file("{card}/{path}") }
  for (path, contents) in clips { write_file("{card}/{path}", contents) }
}

// The clips below a folder, with no labels, records or unfinished copies.
pub fn footage_in(folder: Str) -> Map<Text, List<u8>> {
  var found = Map<Text, List<u8>>()
  for path, contents in all_files() {
    below = path.strip_prefix("{folder}/") else continue
    if not paths.file_name(below).starts_with(".") { found[below] = contents }
  }

  found
}

pub fn paths_in(folder: Str) -> List<Text> { footage_in(folder).keys().sorted() }

pub fn sha_of(bytes: [u8]) -> Text { codec.hex(sha256.sha256(bytes)) }

pub fn record_in(folder: Str) -> records.Record? {
  main_host().run_function(() => records.read_record(io.Folder.open_to_read("."), folder))
}

pub fn recorded_in(folder: Str) -> List<Text> { record_in(folder)?.clips.keys().sorted() else [] }

// Records these clips as card A's. With none, the record is a blank one, as a killed copier leaves.
pub fn add_to_record(folder: Str, clips: Map<Text, Digest>) {
  record = records.Record { cards: ["A"], clips }
  main_host().run_function(() => records.add_to_record(io.Folder.open_to_edit("."), folder, record))
}
