import system { FsError }
import ./fixtures { SoundDrives, disk_with_drives, label_for, labeled }
import ./uncached { Uncached }

with Fs, Disk, FileInfo, FileControl = disk_with_drives(), Uncached = SoundDrives {}

test "whatever reason a write fails for, a file is reported and isn't sent to another name" {
  (red, blue) = (labeled("red", label_for("Red", "Ann")), labeled("blue", label_for("Blue", "Bo")))
  Fs.files["red/sound/3.wav"] = "room tone".bytes
  reason = each(FsError.all)
  Disk.write_at.answer_next(:failed(reason))
  expect deliver(Spot { place: red, path: "sound/3.wav" }, blue, 0s) fails CopyError.target(_)
  expect not blue.folder.exists("Red.2")
}
