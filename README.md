# lastcopy

lastcopy helps a film crew reuse its camera cards without losing footage. It copies each card to the crew's drives, says which cards are safe to reuse, and only removes a clip once enough good copies exist elsewhere. By default, that means that **two other drives, which two different people take home,** hold the clip's exact bytes.

It's a command for Linux, and several people can run it at once. There's no server or database. Each card and drive has a *label*, which gives its name and its *keeper*, the person who takes it home.

## Build it

You need Stet, a C compiler, and the headers of Linux 6.1 or later.

    stet release -o out/lastcopy
    export PATH="$PWD/out:$PATH"

To install it elsewhere, copy all of `out/`. The program won't start without the folder `lastcopy.foreign` beside it, and `lastcopy.licenses.txt` has to go along too.

## Try it

This rehearsal uses three folders in place of a card and two drives. Folders on one disk can't normally count as separate drives, so it labels them `--pooled`, as you would the drives of a storage pool. **Leave that option out for real cards and drives.**

In an empty folder, label all three, copy the card to one drive, and ask whether it's safe:

    mkdir card red blue
    echo 'take one' > card/C0001.MP4
    lastcopy label card --drive A --keeper Cam --card --pooled
    lastcopy label red --drive Red --keeper Ann --pooled
    lastcopy label blue --drive Blue --keeper Bo --pooled
    lastcopy copy card red
    lastcopy status card red blue

One copy isn't enough, and `status` says what to do:

    card (card A, kept by Cam):
      keep C0001.MP4: verified on Red (Ann), but needs 2 drives and 2 keepers
        copy it to blue
      Still to do: copy 1 clip (9 B) to blue (drive Blue, kept by Bo).
    card is NOT safe to reuse: 1 file to keep.

So make that copy, and clear the card:

    lastcopy copy card blue
    lastcopy clear card red blue

`clear` compares both copies with the card before it removes the clip:

    card (card A, kept by Cam):
      removed C0001.MP4: verified on Red (Ann), Blue (Bo)
    card is safe to reuse: it has no clips.

At the end of the day, check the drives:

    lastcopy check red blue

That compares them with the checksums that `copy` recorded:

    red/A: 1 clip, 0 missing, 0 damaged, 0 short
    blue/A: 1 clip, 0 missing, 0 damaged, 0 short
    Every recorded clip has enough copies.

**Always run `status` or `clear` before you format a card.** `copy` doesn't read back what it wrote, and only those two commands catch a clip that was misread from the card. `check` alone isn't enough, because the checksum comes from that same bad read.

## The commands

| Command | What it does |
|-|-|
| `label FOLDER --drive NAME --keeper NAME` | It says which drive a folder is on, and who keeps it. Add `--card` for a camera card, and name the card's top folder. `--copies N --keepers N` change the rule. |
| `copy FROM TO [CLIP...]` | It copies every clip, or those that you name, to a drive. It never replaces a clip. |
| `status FOLDER...` | It says which of the cards are safe to reuse, and which further copies would free the others. |
| `clear FOLDER OTHER...` | It removes each clip in FOLDER, a card or a drive, that has enough copies in the others. |
| `check FOLDER...` | It says whether every clip that these drives have a record of still has enough good copies. It needs no card. |

The exit code is 0 if all was well, 1 if something wasn't copied, safe, sound or cleared, and 2 if the command couldn't start. A command waits up to 5 minutes for each file or folder that someone else is using, and an option such as `--wait 30s` changes that.

## What's proved, and what's only tested

### Proved

These hold under any rule, and for any number of copies.

When `status` counts a clip as safe, or `clear` removes it:
- Its copies meet the rule on its folder's label. Under the default rule, one of them would outlive the loss of any one drive, or of all that one keeper takes home.
- The copies are independent, going by the labels and by what Linux says of each file. None is on a card, and none shares a drive with the clip or another copy, or is a hard link to one. In a pool, none has a second name at all.
- The clip and its copies are locked before they're compared, and stay locked through the removal, which takes only the clip's own name.
- Each copy is synced, and then its drive gives back the same bytes as the clip's drive does.
- After that, each file is seen to be the same one, with the same size and times, and Linux doesn't say that it's open for writing.

When a card is called safe, or a drive clear:
- Every clip that was checked had enough copies, or had gone.
- A listing that's made afterward shows only those clips, unchanged, and nothing unreadable. That includes what it lists in a card's trash.
- `status` only succeeds if every card that it went through is safe.

When `copy` saves a file:
- A new copy only gets its name once all of the clip has been written to it, and the clip is seen not to have changed. It never replaces a file.
- Saving a record replaces no other file, and keeps every entry that was read from it just before.

When `check` passes a drive:
- None of the records that it found there is bad, and it noted no subfolder that may hide another.
- Each recorded clip has enough independent copies, going by its notes of each file's drive, size and checksum. A checksum that it takes is the SHA-256 of all that the drive gives back.

In every command:
- `status` and `check` never write or remove a file, and `copy` never removes a clip. `label` only changes files whose names begin with `.lastcopy.`.
- A label is only believed if every mark that was found beside it matches it. Each label that was found above it has to give the same drive and keeper too, unless both are pooled.
- When a record is read, only its entries for litter are passed over.

The proofs assume that a file doesn't change while it's read. They also trust src/uncached.c, a small library that reads files past Linux's cache, to return what the drive holds and to change no file or other memory.

### Only tested

**The proofs only cover what the program finds, and only say what never happens.** A program that refused everything would pass most of them. So these are left to the tests:

- It finds every clip, mark, record and label, goes through every folder that you named, and stays out of the right subfolders.
- It reads and writes labels, marks and records correctly, matches the spelling of names, keeps `check`'s notes right, and gives the right exit code.
- A clip with enough copies does get cleared, and the advice asks for the fewest copies.
- Linux's locks keep simultaneous cleaners apart, so that they leave enough copies and never wait for each other in a circle. That's tried with up to five at once, as real processes and in simulation, and with up to four under simulated kills, power cuts and disk failures.
- A clip or a copy that's changed, moved or removed during a check is noticed, and so is a lost write. Each comparison really reads the disk.
- After a crash or a power cut, a copy is whole or absent, a copy that was counted is still there, and a label is the old one or the new one.
- `copy` takes the right checksums, never mixes two loads, and loses no other copier's entries from a record. It reads a new card about once, and ends if its target fails for good.
- The work grows in step with the footage, even if many takes' frames share a name and size, so long as they differ at their start or middle.
- The right names are taken for litter and trash, and they're treated as described below.
- A folder is refused once another has been copied onto it, and part of a card is never called safe. Bind mounts are only tried on a simulated list of mounts.

### Checked on every call

- `clear` never removes litter. It's proved that every removal comes after a check of the file's path.
- A label's names and rule, and a record's own checksum, are checked each time that they're read.
- A new copy of a recorded clip only gets its name if the bytes that were written have the recorded checksum.

## Limits

**Real cards, FAT, exFAT and network shares are untried.**

It has to take your word for what a drive is:
- **A formatted card becomes a drive if you forget `--card`** when you label it again, and its clips then count as copies.
- A clone passes for the drive that it was copied from, as does a drive after `rsync --delete`, so **label it again yourself.** The same goes for any copy onto a folder that has no mark.
- Where both labels are pooled, a drive's backup inside another drive passes for the original. So does a backup inside a folder that you may not search, or that isn't mounted here.
- Two partitions of one disk look like two drives, so give them the same `--drive`. A folder in memory counts as a drive too, though a restart would empty it.
- `Ann Lee` typed with two spaces is another keeper, so spell each name one way.
- In a pool, a hard link counts as a copy once the file's other names are removed.

"Safe to reuse" doesn't cover everything:
- Another take's frame counts as a copy if it has the same name and bytes. So `clear` can take a few black frames out of a take that was never copied.
- Empty folders aren't copied, though some software expects a card's whole layout.
- Footage that's named like litter or like a laptop's notes in the trash, or is in a litter folder other than the trash, is passed over and lost in a format.
- The verdict leaves out a card's other partitions. For a pooled card, it only covers the labeled folder.

`copy` and `check` can miss damage:
- `copy` from a drive passes on a damaged clip, or clips whose record is damaged, without a warning. Run `check` on that drive first.
- `check` passes a load that lacks a clip that couldn't be read from the card, since that clip is left out of the record. `copy` doesn't mention it if you only named other clips.
- A load whose records are all deleted, or whose only copy was interrupted, shows in `check` at most as files in no record.

It can be too strict, or slow:
- An unreadable lost+found, such as ext4 makes, fails `check` and `copy` from that drive, and keeps it from being clear.
- A take in a Windows trash always holds its card back, even if it has its copies, because Windows renames it.
- Frames of many takes that share a name and size, and are alike at their start and middle, can take minutes where others take seconds.

Other programs and hardware can hide things from it:
- Other programs needn't respect its locks. A change is only noticed up to the last check, and only if it shows in the file's size or times, which are coarse on FAT. A clip that's moved twice during one check can be missed.
- It reads past Linux's cache, or else doesn't count the copy and says why. But it can't get past the cache of a drive, a card reader, a RAID controller, a virtual machine's host, a file server, a FUSE driver or a loop device. Older ZFS, and Btrfs for a compressed file, may also answer from memory without saying so.
- Names and sizes may still come from memory. So after "couldn't be synced", unplug the drive and plug it in again.

## Finer points

### Labels

`label` also leaves an empty hidden file, the *mark*, whose name goes with that label alone. If `cp -a` or `rsync -a` copies another drive onto the folder, the two no longer match, and the folder is refused until you label it again. A folder with a card's label or mark only becomes a drive with `--not-card`. Moving a drive to another mount or computer needs no new label.

A drive's backup doesn't pass for the drive. A folder is refused if it lies inside another on the same device whose label is damaged, or gives another drive or keeper, unless both are pooled. So after `cp -r blue red/`, name red, where the backup's clips count as Red's.

Labels and copies from earlier releases still work. Label such a folder once more to give it a mark, and copy its card again to give it a record. Those releases take litter for clips, and the older ones mix loads, so upgrade the whole crew.

### Loads and records

A *load* is all the clips that are on a card together. `copy` puts each load in its own folder, which for card A is A, A.2, A.3 and so on. An interrupted, topped-up or partly cleared card goes on in its folder, even if you've moved that. From a drive, `copy` takes the loads first, and then the other files.

**A card whose index changed is copied whole again,** into a new folder. Many cameras rewrite an index file with each take, and to `copy` that makes it another load. So does shooting more on a card that was partly cleared.

A load's folder has a hidden *record*, `.lastcopy.record`, with the card's name and each clip's path, size and SHA-256. `check` calls a recorded clip *missing* or *damaged* in one folder, and *short* if all the drives together lack the copies that the rule needs. It fails for a short clip, a bad record, or a subfolder that may hide a record.

`clear` leaves the records, so `check` on a cleared drive needs the drives that hold its loads now. **To retire a load, delete its emptied folder.**

### Litter and the trash

Every regular file is a *clip*, even a sidecar or a hidden file, apart from lastcopy's own files and the *litter* that laptops leave. Litter isn't copied, counted, mentioned or removed. It has these names, in any case and at any depth:

- The files are `.DS_Store`, `Thumbs.db`, `desktop.ini`, and any whose name begins with `._`.
- The folders are `.fseventsd`, `.Spotlight-V100` and `System Volume Information`.
- The *trash* folders are `.Trashes`, `$RECYCLE.BIN`, `.Trash`, and `.Trash-` with digits after it.

**A take in a card's trash may be the last copy,** so the card isn't safe while that file lacks copies, or while part of the trash can't be read. Put the take back and copy it, or empty the trash. Nothing in a drive's trash counts as a copy, or keeps that drive from being clear.

[NOTES.md](NOTES.md) has the remaining rules.
