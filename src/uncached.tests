// These call the real C code. The scripts in test/ have it read real clips.

fn with_wrong_inode(path: Str) -> Source {
  Source { folder: "/usr".bytes, path: path.bytes, device: -1, inode: -1 }
}

test "nothing is read from a name that leads to another file, or to none" {
  expect Uncached.read(with_wrong_inode("bin"), 0, 1) fails Stale.changed
  expect Uncached.read(with_wrong_inode("no such folder/1.mov"), 0, 1) fails Stale.gone
}
