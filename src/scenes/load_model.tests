// Where loads go is compared with a plain model, over generated days.
import server/scenarios { read_file, remove_file, run_command, write_file }
import ../uncached { Uncached }
import ./helpers/crews { Drive, with_crew }
import ./helpers/footage { footage_in, record_in, sha_of }
import ./helpers/machine { FakeDrives }
import ./helpers/runs { expect_success }

with Uncached = FakeDrives {}

// A plain model of where loads go, with none of the program's code.
// A clip is its path and its bytes.
data ModelFolder { held: Set<(Text, Text)> = Set(), recorded: Set<(Text, Text)> = Set() }

type ModelDrive = Map<Text, ModelFolder>

fn ModelFolder.fits(self, load: Set<(Text, Text)>) -> Bool {
  known = @held.union(@recorded)
  is_in_the_way = known.any(a => load.any(b => a.0 == b.0 and a.1 != b.1))
  not is_in_the_way and (load.has_all(known) or known.has_all(load))
}

// `load.held` is what's to be copied. Every folder here has card A's record.
fn place_load(edit drive: ModelDrive, home: Str, load: ModelFolder) {
  if load.held.is_empty() { return }
  var names = drive.keys().sorted() + [copy home]
  for number in 2..=drive.size + 1 { names.push("{home}.{number}") }
  name = names.first_where(name => drive.get(name)?.fits(load.recorded) else true)
    else panic("a new folder fits")
  edit folder = drive.get_or_insert(name, ModelFolder {})
  folder.held.add_all(load.held)
  folder.recorded.add_all(load.recorded)
}

table Shot | path: Str {
  first    | "1.mov"
  second   | "DCIM/2.mov"
  index    | "cam.ini"
}

// Where a laptop leaves its litter, and what it leaves. The model takes no notice of either.
table Haunt   | folder: Str {
  card        | "card"
  card_inside | "card/DCIM"
  red         | "red"
  red_load    | "red/A"
  red_inside  | "red/A.2/DCIM"
  blue_load   | "blue/A"
}

table Scrap | path: Str {
  view      | ".DS_Store"
  tags      | "._1.mov"
  thumbs    | "THUMBS.DB"
  events    | ".fseventsd/0001"
  trashed   | "$Recycle.Bin/1.mov"
}

type Deed =
  | record(Shot, is_retake: Bool)
  | delete(Shot)
  | copy_card(Drive)
  | copy_one(Drive, Shot)
  | copy_drive(to: Drive)
  | lose(Drive, Shot)
  | litter(Haunt, Scrap)
  | sweep(Haunt)

type Day = List<Deed> where it.size <= 30

test "loads go where a plain model puts them, whatever litter comes and goes, and it's left alone" (
  day: Day,
) with scenarios {
  with_crew(() => {
    var card = Map<Text, Text>(), drives: [ModelDrive; 2] = [Map(), Map()]
    var scraps = Map<Text, Text>()
    for turn, deed in [Deed.record(:first, false), :record(:index, false), :copy_card(:red)] + day {
      load = Set.of(card.map((path, bytes) => (copy path, copy bytes)))
      match deed {
        :record(shot, is_retake) => {
          card[shot.path] = if is_retake { "two" } else { "one" }
          write_file("card/{shot.path}", card[shot.path])
        }
        :delete(shot) => if card.swap_remove(shot.path) is not none {
          remove_file("card/{shot.path}")
        }
        :copy_card(to) => {
          expect_success(["copy card {to.name}"])
          place_load(edit drives[Int(to)], "A", ModelFolder { held: load, recorded: load })
        }
        :copy_one(to, shot) => if card.get(shot.path) is some(bytes) {
          expect_success(["copy card {to.name} {shot.path}"])
          held = Set.of([("{shot.path}", copy bytes)])
          place_load(edit drives[Int(to)], "A", ModelFolder { held, recorded: load })
        }
        :copy_drive(to) => {
          from = 1 - Int(to)
          expect_success(["copy {Drive.all[from].name} {to.name}"])
          source = copy drives[from]
          for name in source.keys().sorted() {
            place_load(edit drives[Int(to)], name, source[name])
          }
        }
        :lose(on, shot) => for name in drives[Int(on)].keys() {
          if read_file("{on.name}/{name}/{shot.path}") is none { continue }
          remove_file("{on.name}/{name}/{shot.path}")
          drives[Int(on)][name].held.retain(clip => clip.0 != shot.path)
          break
        }
        :litter(haunt, scrap) => {
          path = "{haunt.folder}/{scrap.path}"
          scraps[path] = "left at {turn}"
          write_file(path, scraps[path])
        }
        :sweep(haunt) => for path in scraps.keys() {
          if not path.starts_with("{haunt.folder}/") { continue }
          remove_file(path)
          _ = scraps.swap_remove(path)
        }
      }
    }

    for drive in Drive.all {
      var expected = Map<Text, List<u8>>()
      for name, folder in drives[Int(drive)] {
        for (path, bytes) in folder.held { expected["{name}/{path}"] = copy bytes.bytes }
        record = record_in("{drive.name}/{name}") else panic("each load's folder has a record")
        expect record.clips.map((path, digest) => (copy path, copy digest.sha256)).sorted()
          == folder.recorded.map(((path, bytes)) => (copy path, sha_of(bytes))).sorted()
      }

      var found = footage_in(drive.name)
      found.retain((path, _) => not scraps.has("{drive.name}/{path}"))
      expect found == expected
    }

    for command in ["check red blue", "status card red blue", "clear card red blue"] {
      _ = run_command(command)
    }

    for path, contents in scraps { expect read_file(path) == contents }
  })
}
