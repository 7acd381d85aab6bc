stet 55 sha384:26ddffcae810c9e652173bd82c143449b901fbec22662ef3d37be99e9c436ea6b13803723d2f2c6d0cbd96cded67af8a

// All that this program may access. If its code needs more, stet check says what to add.
limits src/main.stet
  // It reads /proc/self/mountinfo, and the label of any folder that a named one lies in.
  may read anything
  may edit args
  only src/mounts may use system.any_path

// It's trusted so that it can read whichever folders a command names, on any Linux.
foreign src/uncached trusted
