const lines: List<Text> = [
  `20 1 8:1 / / rw - ext4 /dev/sda1 rw`,
  `21 20 8:17 / /media/a\040b\011c\012d\134e rw shared:5 - exfat /dev/sdb1 rw`,
  `22 20 8:33 / /media/card rw - vfat /dev/sdc1 rw`,
  `23 22 8:33 /DCIM /media/card rw - vfat /dev/sdc1 rw`,
  "",
]

fn is_listed(path: Str, mount_id: Int?) -> Bool { lists_as_top(lines.join("\n"), path, mount_id) }

test "a mount is found whatever is in its name, and a folder above or below it isn't" {
  (path, mount_id) = ("/media/a b\tc\nd\\e", each(some(21), none))
  expect is_listed(path, mount_id)
  expect not is_listed("{path}/DCIM", mount_id) and not is_listed("/media", mount_id)
}

test "a mount that another has covered doesn't count" {
  expect not is_listed("/media/card", each(some(20), some(23), none))
  expect is_listed("/media/card", 22)
}

test "a folder's other paths go through each mount of its device that has it" {
  mounts = parse((lines + [`24 20 8:17 /day\0401 /mnt rw - exfat /dev/sdb1 rw`]).join("\n"))
  top = "/media/a b\tc\nd\\e"
  expect other_paths(mounts, "/mnt/blue", each(some(24), none)) == ["{top}/day 1/blue"]
  expect other_paths(mounts, "{top}/day 1/blue", each(some(21), none)) == ["/mnt/blue"]
  expect other_paths(mounts, "{top}/day 10", 21).is_empty()
}
