# Notes

## Open questions about the spec
None.

## What must always hold
1. A clip is only removed while enough other copies are locked and have its exact bytes, however many people are clearing at once.
2. Hard links and two copies on one drive never count as two, and two drives that one person takes home never count as two keepers.
3. A copy only counts once it's finished, and only by the bytes that its drive gives back.
4. A card is only called safe to reuse when every clip on it qualifies, and so does every take in its trash, all of which was read. Unless the card is pooled, that covers the whole card and not just one folder.
5. Copying never overwrites footage, and never leaves part of a clip under a clip's name.
6. Asking for a report or a check never changes anything.
7. Nothing is copied into a drive's trash, and nothing there counts as a copy.
8. Neither copying onto a labeled drive nor forgetting an option makes a folder count as another drive, or a card as a drive. There are two exceptions. A formatted card has lost its label and its mark, so it becomes a drive if it's labeled without `--card`. A pooled folder inside another pooled one goes by its own label.
9. `copy` never mixes two loads in one folder, however many copy at once or are killed, and a full copy that succeeds leaves the whole load in one.
10. A record never loses or changes an entry.
11. `check` only succeeds if every recorded clip has enough independent copies that give back its recorded bytes. It never passes over a record in a labeled subfolder without saying so.
12. No command changes or removes litter, and litter that appears, changes or goes never makes `copy` copy a load again.
13. When its target keeps failing, `copy` ends and says what it didn't copy.

## Other rules

### Labels
- A label is the file .lastcopy.json, and its mark has a name such as .lastcopy.drive-0123456789abcdef. Neither is a clip, in any folder. `clear` leaves them, and the empty folders too.
- Names of drives and keepers ignore case and spaces at their ends. They can't be blank, start with a dot, or contain a slash or a control character.
- All the folders in a command have to carry the same rule, and folders on one drive the same keeper, or it's refused. To change the rule, label each folder again.
- Labeling waits for the commands that are using the folder, and doesn't look at the folders above it.
- Labeling a folder that may be a card takes `--card` or `--not-card`. It may be one if Linux can't read its label, or if it has a card's mark, even beside a label that's damaged, missing or a drive's.
- Copying between two folders whose labels say exactly the same calls for no new label, since they're one drive.
- An unpooled card's folder has to be the top of its mount. `label` refuses part of a card, and so do `status`, `check` and `clear`, wherever it comes in the command. A bind mount of a card's subfolder is such a part.
- The label of a folder that a named one lies inside counts as damaged if Linux can't read it, or its marks don't match, even in a pool. A bind mount is inside all that its folder is inside.
- A subfolder is left alone if it's named in the command too, or has a label that's damaged, has another rule, or names another drive or card of the same pool. It then holds no copies for its parent, and keeps it from being clear, until that label is removed. Any other label there is ignored, since `cp -r` brings a card's along.

### Clips and their copies
- A copy has the clip's file name, ignoring case and spaces at its ends, and may be anywhere below a labeled folder. A renamed file isn't found.
- A clip that's open for writing is neither copied nor removed. Linux only tells that of the user's own files, or to root, and the others are judged by their bytes and times.
- If Linux won't read a clip from its drive, the clip is kept. A file system that says it would use the cache anyway, as ext4 does with `data=journal`, counts as refusing. tmpfs and ramfs have no drive, so they're read as usual.
- A link, a pipe, a mount, anything unreadable, or a copy in progress or left by a killed copier keeps a folder from being clear. Copying that clip to that folder again removes the leftover. If another load has taken the folder meanwhile, it has to be deleted by hand.
- Once a run has said to keep a clip, it doesn't call the folder clear, even if that clip is then moved away or removed. The next run does.
- The advice prefers the folders that were named first, among those with room.
- If `clear` is interrupted and the power then fails, a removed clip may come back.

### Copying
- `copy` refuses a card, or the source's own drive, as its target.
- Copies keep their modification times where the disk allows.
- A load's clip is already there if its drive gives back the same SHA-256. In a pool, a file with several hard links isn't, and `copy` makes another.
- A folder fits a load if the clips that it holds or records are all in the load, or include all of it, and nothing else has a clip's place. Litter has no say.
- `copy` takes the first folder by path, anywhere on the drive, that fits and has this card's record, or else the first of A, A.2, A.3… that fits. A drive's load goes with its record, in the same way, to its own PATH, PATH.2 and so on.
- Fitting goes by clips and not by the card's name, so if A/ fits and has another card's record, the record gains this card's name too.
- If a file that decides whether a folder fits can't be read, the folder is only taken if it already holds or records every path of the load. So is one with an unreadable subfolder, or with another record below it. A clip that couldn't be compared with the file in its place is reported as not copied.
- `copy` goes on to the next name past a folder that it may not open only if it can list the folder above. Otherwise the load is reported as not copied.
- A copier has a load's folder to itself. Another that may belong there waits, and after `--wait` reports its clips as not copied.
- A clip that changes after `copy` has listed its load isn't copied, since it may belong to another load.
- A drive's files that are in no record, or no longer match theirs, are never added to a recorded folder. They're copied to PATH, and one that a recorded folder already holds at that path is already there. If something else has that name, or it's in a mount, a subfolder that's left alone or a recorded folder, they go to DRIVE.2/PATH, then DRIVE.3/PATH and so on, where DRIVE is the source's name. So does a drive's load, if the folder above its PATH is blocked in one of those ways.

### Records
- A record is never a clip, and anything else that has its name is a bad record. On a card, it's ignored.
- A card's record has every readable clip, even if only some were named. It's saved after the clips, and if it can't be, that counts as one more not copied. Until then the folder has an empty record, which keeps other files out, and which `check` passes over. From a drive, the clips in such a folder stay together as a load, and stay unrecorded.
- The clips beside a bad record are in no record, and are copied as other files. A record that Linux can't read is reported as not copied.
- A drive passes on no record of a load that it holds none of. If it lacks part of a load, `copy` succeeds with the part that it has and the whole record, and `check` counts the rest as missing.
- A record at the very top of a drive is checked, and its load is copied to the card's name, but the top never takes a load.
- `status` and `clear` never go by a record. `check` counts copies by their rules, but against the recorded checksum, and with the record's own drive included. It reads each file at most once, and only counts the files that are in no record.
- For `check`, a clip is damaged if it's locked, open for writing or in an unreadable subfolder, and missing if a link or a folder has its name. If it finds no record to check, it exits with 2 even if a subfolder is unreadable or isn't checked, and names that too.
- `check` fails for an unreadable subfolder. It also fails for one that's left alone and isn't named as a drive, if that can't be searched or has a record at any depth: an empty or a bad one too, and one in a deeper folder that's named as a drive.
- No command looks for a record inside litter, such as a load's that's in the trash, or in another mount.

### Litter and the trash
- The kind has to match as well as the name. A folder called Thumbs.db or `._old` holds clips, and a file called .Trashes is a clip. A link, a pipe, a mount or an unfinished copy is never litter, though the unfinished copy of _DSC0001.MOV has a name that begins with `._`. Only the case of ASCII letters is ignored.
- Litter that can't be read is passed over too, as is a name of litter whose kind Linux won't tell. In a card's trash it isn't, but that only matters to `status` and `clear`, and `copy` doesn't mention it.
- An old record's entries for litter stay there, but are passed over, and aren't passed on to the next drive. A record that has only those counts as an empty one.
- Nothing is copied into litter, so a card called $RECYCLE.BIN goes to $RECYCLE.BIN.2. But if litter has the very name that a load's clip or that clip's folder needs, the load's folder still fits, and the clip is reported as not copied until the litter is deleted by hand.
- A drive's labeled folder that lies in a trash on its device is refused, except as the source of a `copy`.
- A label in a card's trash hides nothing. There, the laptop's own files are those with litter's names, `$I` files directly in $RECYCLE.BIN or in a folder there whose name begins with S-, and, anywhere in a Linux trash, those that end in .trashinfo or are called directorysizes, ignoring case. Any other file that's found there needs copies as a clip does, but is never copied, removed or counted. A label, a mark, a record, a link, a pipe, a mount or an unfinished copy there isn't a take, and holds nothing back.
