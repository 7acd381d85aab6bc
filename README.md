# lastcopy

Copies and clears film footage on Linux, and never removes the last good copy. Several people can run it at once, with no server or database: each folder carries a label, and the commands lock the clips themselves.

Build it with `stet release -o out/lastcopy`, and put `out/` on your PATH. That takes a C compiler, with the headers of Linux 6.1 or later. **Ship the folder `lastcopy.foreign` beside the program,** which won't start without it. It holds Stet's loader and one small library, built from src/uncached.c, which reads files past Linux's cache and changes none. Ship `lastcopy.licenses.txt` too.

| Command | What it does |
|-|-|
| `label FOLDER --drive NAME --keeper NAME` | Says which drive a folder is on, and who takes it home. Add `--card` for a camera card, whose folder has to be the top of its mount. A folder with a card's label or mark only becomes a drive with `--not-card`. `--copies N --keepers N` set the rule |
| `copy FROM TO [CLIP...]` | Copies every clip, or those named, to a drive, and keeps each load of a card in one folder. It never replaces a clip |
| `status FOLDER...` | Says which of the cards are safe to reuse, and which further copies would free the others |
| `check FOLDER...` | Says whether every clip that these drives have a record of still has enough good copies. It needs no card |
| `clear FOLDER OTHER...` | Removes each clip in FOLDER, a card or a drive, that has enough copies in the others |

By default, a clip may go once **2 other drives, with 2 different keepers,** hold its exact bytes. Those copies are locked, synced and compared first, and stay locked until the clip is gone. Every comparison reads both the clip and the copy from their own drives. If Linux refuses that, the copy doesn't count, and the report says why. Copies on cards, hard links, unfinished copies and second copies on one drive don't count.

`label` leaves an empty hidden file, the label's *mark*, whose name goes with that label alone. If `cp -a` or `rsync -a` copies another drive or card onto the folder, the marks no longer match, and the folder is refused until you label it again. Moving a drive to another mount or computer needs no new label. Labels and copies from earlier releases still work, but those releases take litter for clips, and the older ones mix loads, so upgrade the whole crew.

The exit code is 0 if everything was copied, safe, sound or cleared, 1 if something wasn't, and 2 if the command couldn't start. `--wait 30s` sets how long to wait for each lock (5 minutes by default).

## Loads

A *load* is all the clips that are on a card together. `copy` puts it in one folder, with a hidden *record*, `.lastcopy.record`, of the card's name and each readable clip's path, size and SHA-256, even if only some clips were named. A record can gain entries, but never loses or changes one, and `clear` leaves it. So `check` on a cleared drive needs the drives that hold the load now. **To retire a load, delete its emptied folder.**

A folder *fits* a load if the clips that it holds or records are all in the load, or include all of it, and nothing else has a clip's place. `copy` takes the first folder by path, anywhere on the drive, that fits and has this card's record, or else the first of A, A.2, A.3… that fits. So an interrupted, topped-up or partly cleared card goes on in its folder.

**A card whose index changed is copied whole again,** into a new folder. Many cameras rewrite an index file with each take, and to `copy` that makes it another load. So does shooting more on a card that was partly cleared.

From a drive, recorded loads go first, with their records, in the same way but to their own PATH, PATH.2 and so on. Other files follow, including any clip that no longer matches its record, and are never added to a recorded folder.

`check` reads each file at most once, and counts copies by the rules of `status`, but against the recorded checksum, and with the record's own drive included. *Missing* and *damaged* are about one folder, and a clip is *short* if all the drives together lack the copies that the rule needs. It fails for a short clip, a bad record or an unreadable subfolder. Files in no record are only counted, so to record an earlier release's copy, copy its card again. `status` and `clear` never go by a record.

## Litter

Macs and Windows laptops leave their housekeeping on cards and drives, and every command passes over it. This *litter* is:

- the files `.DS_Store`, `Thumbs.db` and `desktop.ini`, and files whose names begin with `._`
- the folders `.fseventsd`, `.Spotlight-V100`, `.Trashes`, `$RECYCLE.BIN` and `System Volume Information`, with what the laptop keeps in them

Those names match whole, ignoring case, at any depth. Other hidden files are still clips.

Litter is neither a clip nor a copy. It isn't copied, recorded, counted or mentioned, `clear` leaves it, and it has no say in whether a folder fits a load, or is clear or safe to reuse. Entries for litter in an earlier release's records stay there, and are passed over too.

**A take that someone dragged to a card's trash may be the last copy,** so the card isn't safe to reuse while that file lacks copies. `status` and `clear` name it. Put it back and copy it, or empty the trash. Nothing in a drive's trash counts as a copy, or keeps that drive from being clear.

## Try it

Folders on one device normally can't be separate drives, whatever their labels say. `--pooled` overrules that, for a storage pool or for a rehearsal like this one. **Leave it out for real cards and drives.**

    mkdir card red blue
    echo 'take one' > card/C0001.MP4
    lastcopy label card --drive A --keeper Cam --card --pooled
    lastcopy label red --drive Red --keeper Ann --pooled
    lastcopy label blue --drive Blue --keeper Bo --pooled
    lastcopy copy card red
    lastcopy status card red blue

That reports:

    card (card A, kept by Cam):
      keep C0001.MP4: verified on Red (Ann), but needs 2 drives and 2 keepers
        copy it to blue
      Still to do: copy 1 clip (9 B) to blue (drive Blue, kept by Bo).
    card is NOT safe to reuse: 1 file to keep.

So make that copy, and clear the card:

    lastcopy copy card blue
    lastcopy clear card red blue

It ends with:

      removed C0001.MP4: verified on Red (Ann), Blue (Bo)
    card is safe to reuse: it has no clips.

At wrap, `lastcopy check red blue` reports:

    red/A: 1 clip, 0 missing, 0 damaged, 0 short
    blue/A: 1 clip, 0 missing, 0 damaged, 0 short
    Every recorded clip has enough copies.

## How sure it is

**Proved,** under any rule and for any number of copies
- A clip is only removed, or counted as safe, when its copies meet the rule on its folder's label. None of them is on a card, and no two of them, nor one and the clip, are hard links or share a drive. In a pool, none has a second name at all. That goes by what Linux says of each file, and by the label of the folder that was named in the command. Reading a label, matching the spelling of names, and staying out of a subfolder that's another drive or card are only tested.
- So some copy is on another drive than the clip's. Under the default rule, one also outlives the loss of any one drive, or of all that one keeper takes home.
- For `status` and `clear`, every copy that counts has a shared lock, and a clip that's to be removed has an exclusive one. All are taken before the comparison, and none is let go or changed before the removal, which takes only the clip's own name. That such locks keep cleaners apart is up to Linux, and is only tested.
- Every such copy is compared before it counts. The comparison reads only through src/uncached.c, and only passes if that gives back identical bytes for the clip and the copy, provided that the files don't change meanwhile.
- Every copy's bytes are synced before it's compared. Syncing the folders above it is only tested.
- After the comparison and the syncs, the clip and every copy are checked again: each name leads to the file that was opened, with the same size, modification time and time of last change, and Linux doesn't say that it's open for writing.
- A folder is only called clear or safe if every clip that was checked either qualified or had gone, and a listing that's made afterward shows nothing but clips that qualified, with the same sizes and times. That includes the takes that it shows in a card's trash. `status` only succeeds if every card that it went through is safe. That the listings miss nothing but litter, and that the exit code follows the verdict, is only tested.
- A new copy only gets its name once every byte of the clip has been written to it, in its place, and the clip has then passed that same check. It's saved in a way that refuses to replace a file. That it's whole or absent after a crash is only tested.
- `status` and `check` never write or remove a file, `copy` never removes a clip, and `label` only saves, renames or removes files whose names begin with `.lastcopy.`.
- `clear` never removes a file whose path is taken for litter's, and reading a record passes over those paths and no others. Which names are litter is only tested.
- A folder's label is only believed if every mark that was found beside it matches it. Writing and finding the marks, and that a mark matches no other label, are only tested.
- Saving a record replaces no other file, and keeps every entry that was read from it just before. That nobody else saves it in between rests on the folder's lock, and is only tested.
- A checksum that's taken for `check`, or to see whether a folder fits, is the SHA-256 of all that src/uncached.c gives back of the file, provided that it doesn't change meanwhile. The one that's taken while a clip is copied is only tested.
- `check` only passes a drive if none of its records is bad, and each clip in them, litter aside, has copies that meet the rule, are independent as above, and were noted as having the recorded size and checksum. Finding the records, noting each reading against the right file, going through every drive and the exit code are only tested.

The proofs say what never happens. A program that refused everything would pass most of them, so all that should succeed is left to the tests.

They trust src/uncached.c, which runs in the program's own process: that it returns what the drive holds of the file that it's asked for, changes no file, and leaves the program's memory alone. It reads with `O_DIRECT`, and only does without on tmpfs and ramfs, which have no drive.

**Only tested**
- That each comparison really reads the disk, by the kernel's own count. Lost writes and refused reads are tested on a simulated disk.
- That simultaneous cleaners leave enough copies and keepers, leave none to spare, and never wait for each other in a circle. That's tried under rules of 1 to 5 drives, with shared keepers and in a pool: with one cleaner paused at each of its file operations, with up to five in varied orders, and with five real processes. Up to four also leave enough under simulated kills, power cuts and disk failures.
- That those checks notice a real change, with a clip or a copy removed, replaced, rewritten, backdated, grown or cut short at each file operation, that an uncopied clip is noticed when it's moved to another folder, and that copies survive a power cut.
- That a clip with enough copies does get cleared, that `status` goes through every card, that a copy goes where `status` will find it, and that the advice asks for the fewest copies.
- That `copy` never mixes two loads, and that one that succeeds leaves the whole load in one folder. That's tried with a copier paused or killed at each of its file operations, with three at once under simulated kills, power cuts and disk failures, and with real processes. Which folder a load goes to is compared with a plain model.
- That litter never has a load copied again, is never copied or counted, and is left as it is. That's tried against the same model, and with litter that goes at each file operation of a copy.
- That a first copy reads the card about once, that `check` reads each file once, and that it notices a copy that's lost a write or changes during the check.
- That a folder is refused once another has been copied onto it, that a card only becomes a drive with `--not-card`, and that a labeling that's cut short leaves the old label or the new one.
- That `label`, `status` and `clear` refuse an unpooled card's folder that isn't the top of its mount, going by /proc/self/mountinfo.
- That the file operations grow in step with the footage, when the frames of many takes share a name and size.

**Checked at run time**
- A label's names and rule, each time that one is given or read.
- A record's own checksum, each time that it's read.
- That a recorded clip's new copy has the recorded checksum, before it gets its name.

**What it can't see**
- Two partitions of one disk look like two devices, so give them the same `--drive`.
- Where nothing of the target's label is left, as after a clone or `rsync --delete`, the target passes for the drive that it was copied from, so **label it again yourself.** The same goes for any copy onto a folder that has no mark, because an earlier release labeled it or the mark was deleted. Label such a folder once more to protect it.
- A pooled card may be any folder, so there "safe to reuse" only covers what's below that folder. For any card, it doesn't cover another partition.
- `check` knows only the records that it finds. A load whose records are all deleted, or whose only copy was interrupted, shows at most as files in no record.
- Footage that has litter's name, or is in one of its folders, is passed over and lost in a format. Only a card's trash is looked into, and only as far as it can be read.
- In a pool, a hard link looks like a real copy once the file's other names are removed.
- Other programs needn't respect the locks. A change that one makes is noticed only up to the last check, just before the removal, and only if it shows in the file's size or times. A disk with coarse times, such as FAT, can hide one. A clip that's moved between folders twice during one check can be missed.
- Some caches remain: a drive's or a card reader's own, a RAID controller's, a virtual machine's host's, a file server's, and whatever is behind a FUSE driver (such as ntfs-3g or mergerfs) or a loop device. A file system may also ignore `O_DIRECT` without saying so, as older ZFS does, or Btrfs for a compressed file. Linux is asked to forget the file first, but that doesn't reach ZFS's own cache, or pages that another program has mapped.
- Names, sizes and the file system's record of where a file lies may still come from memory. So after "couldn't be synced", unplug the drive and plug it in again.
- On a network share, locks between machines depend on the share. That hasn't been tested.
