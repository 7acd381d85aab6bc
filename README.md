# lastcopy

Copies and clears film footage on Linux, and never removes the last good copy. Several people can run it at once, with no server or database: each folder carries a label, and the commands lock the clips themselves.

Build it with `stet release -o out/lastcopy`, and put `out/` on your PATH. That takes a C compiler, with the headers of Linux 6.1 or later. **Ship the folder `lastcopy.foreign` beside the program,** which won't start without it. It holds Stet's loader and one small library, built from src/uncached.c, which reads files past Linux's cache and changes none. Ship `lastcopy.licenses.txt` too.

| Command | What it does |
|-|-|
| `label FOLDER --drive NAME --keeper NAME` | Says which drive a folder is on, and who takes it home. Add `--card` for a camera card, whose folder has to be the top of its mount. A folder with a card's label or mark only becomes a drive with `--not-card`. `--copies N --keepers N` set the rule |
| `copy FROM TO [CLIP...]` | Copies every clip, or those named, to a drive, and keeps each load of a card in one folder. It never replaces a clip |
| `status FOLDER...` | Says which of the cards are safe to reuse, and which further copies would free the others |
| `check FOLDER...` | Says whether every clip that these drives have a record of still has enough good copies. It needs no card |
| `clear FOLDER OTHER...` | Removes each clip in FOLDER, a card or a drive, that has enough copies in the others |

By default, a clip may go once **2 other drives, with 2 different keepers,** hold its exact bytes. Those copies are locked, synced and compared first, and stay locked until the clip is gone. Every comparison reads both the clip and the copy from their own drives. If Linux refuses that, the copy doesn't count, and the report says why. Copies on cards, hard links, unfinished copies and second copies on one drive don't count.

`label` leaves an empty hidden file, the label's *mark*, whose name goes with that label alone. If `cp -a` or `rsync -a` copies another drive or card onto the folder, the marks no longer match, and the folder is refused until you label it again. Moving a drive to another mount or computer needs no new label. Labels and copies from earlier releases still work, but those releases take litter for clips, and the older ones mix loads, so upgrade the whole crew.

A drive's backup doesn't pass for the drive. `copy`, `status`, `check` and `clear` refuse a folder that lies inside another on the same device, if that one's label is damaged or gives another drive or keeper, unless both labels are pooled. So after `cp -r blue red/`, name red, where the backup's clips count as Red's.

The exit code is 0 if everything was copied, safe, sound or cleared, 1 if something wasn't, and 2 if the command couldn't start. `--wait 30s` sets how long to wait for each lock (5 minutes by default).

## Loads

A *load* is all the clips that are on a card together. `copy` puts it in one folder, with a hidden *record*, `.lastcopy.record`, of the card's name and each readable clip's path, size and SHA-256, even if only some clips were named. A record can gain entries, but never loses or changes one, and `clear` leaves it. So `check` on a cleared drive needs the drives that hold the load now. **To retire a load, delete its emptied folder.**

A folder *fits* a load if the clips that it holds or records are all in the load, or include all of it, and nothing else has a clip's place. `copy` takes the first folder by path, anywhere on the drive, that fits and has this card's record, or else the first of A, A.2, A.3… that fits. So an interrupted, topped-up or partly cleared card goes on in its folder.

**A card whose index changed is copied whole again,** into a new folder. Many cameras rewrite an index file with each take, and to `copy` that makes it another load. So does shooting more on a card that was partly cleared.

From a drive, recorded loads go first, with their records, in the same way but to their own PATH, PATH.2 and so on. Other files follow, including any clip that no longer matches its record, and are never added to a recorded folder.

`check` reads each file at most once, and counts copies by the rules of `status`, but against the recorded checksum, and with the record's own drive included. *Missing* and *damaged* are about one folder, and a clip is *short* if all the drives together lack the copies that the rule needs. It fails for a short clip, a bad record or an unreadable subfolder. It also fails for a subfolder that's left alone for its label, and holds a record or can't be searched for one, unless you name that as a drive too. Files in no record are only counted, so to record an earlier release's copy, copy its card again. `status` and `clear` never go by a record.

## Litter

Mac, Windows and Linux laptops leave their housekeeping on cards and drives, and every command passes over it. This *litter* is:

- the files `.DS_Store`, `Thumbs.db` and `desktop.ini`, and files whose names begin with `._`
- the folders `.fseventsd`, `.Spotlight-V100` and `System Volume Information`, with what the laptop keeps in them
- the *trash* folders `.Trashes`, `$RECYCLE.BIN`, `.Trash`, and `.Trash-` with digits after it, such as `.Trash-1000`

Those names match whole, ignoring case, at any depth. Other hidden files are still clips.

Litter is neither a clip nor a copy. It isn't copied, recorded, counted or mentioned, `clear` leaves it, and it has no say in whether a folder fits a load, or is clear or safe to reuse. Entries for litter in an earlier release's records stay there, and are passed over too.

**A take that someone dragged to a card's trash may be the last copy,** so the card isn't safe to reuse while that file lacks copies. `status` and `clear` name it. Put it back and copy it, or empty the trash. A label in the trash hides nothing, and any part of the trash that can't be read is named, and holds the card back too. Nothing is copied into a drive's trash, and nothing there counts as a copy, or keeps that drive from being clear.

## Try it

Folders on one device normally can't be separate drives, whatever their labels say. `--pooled` overrules that, for a storage pool or for a rehearsal like this one. **Leave it out for real cards and drives.**

    mkdir card red blue
    echo 'take one' > card/C0001.MP4
    lastcopy label card --drive A --keeper Cam --card --pooled
    lastcopy label red --drive Red --keeper Ann --pooled
    lastcopy label blue --drive Blue --keeper Bo --pooled
    lastcopy copy card red
    lastcopy status card red blue

That reports:

    card (card A, kept by Cam):
      keep C0001.MP4: verified on Red (Ann), but needs 2 drives and 2 keepers
        copy it to blue
      Still to do: copy 1 clip (9 B) to blue (drive Blue, kept by Bo).
    card is NOT safe to reuse: 1 file to keep.

So make that copy, and clear the card:

    lastcopy copy card blue
    lastcopy clear card red blue

It ends with:

      removed C0001.MP4: verified on Red (Ann), Blue (Bo)
    card is safe to reuse: it has no clips.

At wrap, `lastcopy check red blue` reports:

    red/A: 1 clip, 0 missing, 0 damaged, 0 short
    blue/A: 1 clip, 0 missing, 0 damaged, 0 short
    Every recorded clip has enough copies.

## How sure it is

**Proved,** under any rule and for any number of copies

*When `status` counts a clip as safe, or `clear` removes it:*
- Its copies meet the rule on its folder's label.
- Those copies are *independent*. None is on a card, and none is a hard link to the clip or to another of them, or shares a drive with either. In a pool, none has a second name at all. That goes by what Linux says of each file, and by the label of the folder that you named.
- So some copy is on another drive. Under the default rule, one also outlives the loss of any one drive, or of all that one keeper takes home.
- The clip and its copies are locked before they're compared, and stay locked through the removal, which takes only the clip's own name. The copies' locks are shared, and that of a clip to be removed is exclusive. That such locks keep cleaners apart is up to Linux, and is only tested.
- Each copy is synced, and then its drive gives back the same bytes as the clip's. Syncing the folders above it is only tested.
- After that, the clip and each copy are checked again. Each is still the same file, with the same size and times, and Linux doesn't say that it's open for writing.

*When a folder is called clear or safe:*
- Every clip that was checked had enough copies, or had gone. A listing that's made afterward shows only clips that had enough, with the same sizes and times. That includes whatever it lists in a card's trash, and it shows no part of that trash as unreadable.
- `status` only succeeds if every card that it went through is safe.

*When `copy` saves a file:*
- A new copy only gets its name once all of the clip has been written to it, and the clip is seen not to have changed. It never replaces a file. That it's whole or absent after a crash is only tested.
- Saving a record replaces no other file, and keeps every entry that was read from it just before. That nobody else saves it in between is only tested.

*When `check` passes a drive:*
- None of the records that it found there is bad. Each clip in them, litter aside, has enough independent copies, going by its notes of each file's drive, size and checksum. That it keeps those notes correctly is only tested.
- It noted no subfolder there that may hide another record. Noticing those is only tested.

*In every command:*
- `status` and `check` never write or remove a file, `copy` never removes a clip, and `label` only changes files whose names begin with `.lastcopy.`.
- `clear` never removes litter, and litter's are the only entries that are dropped as a record is read. Which names are litter is only tested.
- A folder's label is only believed if every mark that was found beside it matches it. Writing the marks, and that a mark matches no other label, are only tested.
- A folder's label is only believed if each label that was found above it gives the same drive and keeper, or both are pooled. Finding the folders above it, and telling that a label there is damaged, are only tested. Bind mounts are only tried on a simulated list of mounts.
- When a file is read for `check`, or to see whether a folder fits, its checksum is the SHA-256 of all that its drive gives back. The checksum that's taken while a clip is copied is only tested.

**The proofs only cover what the program finds.** Finding every clip, mark and record is only tested, and so is choosing which subfolders to stay out of. Also only tested are reading and writing the text of labels and records, matching the spelling of names, going through every folder that you named, and the exit code. What's proved of a file's bytes assumes that it doesn't change while it's read.

The proofs say what never happens. A program that refused everything would pass most of them, so all that should succeed is left to the tests.

They trust src/uncached.c, which does the reading from the drive for those comparisons and checksums, and runs in the program's own process: that it returns what the drive holds of the file that it's asked for, changes no file, and leaves the program's memory alone. It reads with `O_DIRECT`, and only does without on tmpfs and ramfs, which have no drive.

**Only tested**
- That each comparison really reads the disk, by the kernel's own count. Lost writes and refused reads are tested on a simulated disk.
- That simultaneous cleaners leave enough copies and keepers, leave none to spare, and never wait for each other in a circle. That's tried under rules of 1 to 5 drives, with shared keepers and in a pool: with one cleaner paused at each of its file operations, with up to five in varied orders, and with five real processes. Up to four also leave enough under simulated kills, power cuts and disk failures.
- That those checks notice a real change, with a clip or a copy removed, replaced, rewritten, backdated, grown or cut short at each file operation, that an uncopied clip is noticed when it's moved to another folder, and that copies survive a power cut.
- That a clip with enough copies does get cleared, that `status` goes through every card, that a copy goes where `status` will find it, and that the advice asks for the fewest copies.
- That `copy` never mixes two loads, and that one that succeeds leaves the whole load in one folder. That's tried with a copier paused or killed at each of its file operations, with three at once under simulated kills, power cuts and disk failures, and with real processes. Which folder a load goes to is compared with a plain model.
- That litter never has a load copied again, is never copied or counted, and is left as it is. That's tried against the same model, and with litter that goes at each file operation of a copy.
- That nothing is copied into a drive's trash or counted there, that no label or name hides a take in a card's trash, and that `check` names a labeled subfolder that holds a record.
- That `copy` ends, with a line for each clip that it didn't copy, when its target fails for good. That's tried with six kinds of lasting failure at each of its file operations.
- That a first copy reads the card about once, that `check` reads each file once, and that it notices a copy that's lost a write or changes during the check.
- That a folder is refused once another has been copied onto it, that a card only becomes a drive with `--not-card`, and that a labeling that's cut short leaves the old label or the new one.
- That `label`, `status` and `clear` refuse an unpooled card's folder that isn't the top of its mount, going by /proc/self/mountinfo.
- That the file operations grow in step with the footage, when the frames of many takes share a name and size, but differ at their start or their middle.

**Checked at run time**
- A label's names and rule, each time that one is given or read.
- A record's own checksum, each time that it's read.
- That the bytes written to a recorded clip's new copy have the recorded checksum, before it gets its name. `copy` doesn't read them back, so run `status` or `check` afterward.

**What it can't see**
- Two partitions of one disk look like two devices, so give them the same `--drive`.
- Where nothing of the target's label is left, as after a clone or `rsync --delete`, the target passes for the drive that it was copied from, so **label it again yourself.** The same goes for any copy onto a folder that has no mark, because an earlier release labeled it or the mark was deleted. Label such a folder once more to protect it.
- **Where both labels are pooled, a drive's backup inside another drive passes for the original,** keeper and all, since it looks like one more drive of the pool. So does one inside a folder that you may not search, or that isn't mounted here, as in a container.
- A pooled card may be any folder, so there "safe to reuse" only covers what's below that folder. For any card, it doesn't cover another partition.
- `check` knows only the records that it finds. A load whose records are all deleted, or whose only copy was interrupted, shows at most as files in no record.
- Footage that has litter's name, or is in one of its folders, is passed over and lost in a format. Only a card's trash is looked into, and there the same goes for footage that's named like the laptop's notes of what was thrown away.
- In a pool, a hard link looks like a real copy once the file's other names are removed.
- Other programs needn't respect the locks. A change that one makes is noticed only up to the last check, just before the removal, and only if it shows in the file's size or times. A disk with coarse times, such as FAT, can hide one. A clip that's moved between folders twice during one check can be missed.
- Some caches remain: a drive's or a card reader's own, a RAID controller's, a virtual machine's host's, a file server's, and whatever is behind a FUSE driver (such as ntfs-3g or mergerfs) or a loop device. A file system may also ignore `O_DIRECT` without saying so, as older ZFS does, or Btrfs for a compressed file. Linux is asked to forget the file first, but that doesn't reach ZFS's own cache, or pages that another program has mapped.
- Names, sizes and the file system's record of where a file lies may still come from memory. So after "couldn't be synced", unplug the drive and plug it in again.
- On a network share, locks between machines depend on the share. That hasn't been tested.

[REVIEWS.md](REVIEWS.md) has what reviewers found in earlier versions, some of which still stands.
