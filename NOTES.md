# Notes

## Open questions about the spec
None.

## What must always hold
1. A clip is only removed while enough other copies are locked and have its exact bytes, however many people are clearing at once.
2. Hard links and two copies on one drive never count as two, and two drives that one person takes home never count as two keepers.
3. An unfinished copy never counts.
4. A card is only called safe to reuse when every clip on it qualifies, and so does every take in its trash, all of which was read.
5. Copying never overwrites footage, and never leaves part of a clip under a clip's name.
6. Asking for a report or a check never changes anything.
7. A copy only counts by the bytes that its drive gives back.
8. Neither copying onto a labeled drive nor forgetting an option makes a folder count as another drive, or a card as a drive. The exception is a pooled folder inside another pooled one, which goes by its own label.
9. An unpooled card is only called safe when all of it was checked.
10. `copy` never mixes two loads in one folder, however many copy at once or are killed, and a full copy that succeeds leaves the whole load in one.
11. A record never loses or changes an entry.
12. `check` only succeeds if every recorded clip has enough independent copies that give back its recorded bytes. It never passes over a record in a labeled subfolder without saying so.
13. Litter that appears, changes or goes never makes `copy` copy a load again.
14. No command changes or removes litter.
15. Nothing is copied into a drive's trash, and nothing there counts as a copy.
16. When its target keeps failing, `copy` ends and says what it didn't copy.

## Other rules
- A clip is any regular file but litter, sidecars and hidden files too, since formatting a card loses those as well.
- `status`, `clear` and `check` count each clip's copies alone, so another take's frame with the same name and bytes counts as a copy.
- All the folders in a command have to carry the same rule, and folders on one drive the same keeper, or it's refused. To change the rule, label each folder again.
- A label is the file .lastcopy.json, with an empty mark beside it, such as .lastcopy.drive-0123456789abcdef. Neither is a clip, in any folder. `clear` leaves them and the empty folders, but formatting a card removes them.
- A folder with a card's mark needs `--card` or `--not-card` when it's labeled again, even if its label is damaged, missing or a drive's.
- Copying between two folders whose labels say exactly the same calls for no new label, since they're one drive.
- A label that Linux can't read may be a card's, so replacing it takes `--card` or `--not-card`.
- A bind mount of a card's subfolder isn't the card's top. `status`, `check` and `clear` refuse part of a card wherever it comes in the command.
- The label of a folder that a named one lies inside counts as damaged if Linux can't read it, or its marks don't match, even in a pool. A bind mount is inside all that its folder is inside. `label` itself doesn't look at the folders above.
- Labeling waits for the commands that are using the folder.
- Names of drives and keepers ignore case and spaces at their ends. They can't be blank, start with a dot, or contain a slash or a control character.
- A copy has the clip's file name, ignoring case and spaces at its ends, and may be anywhere below a labeled folder. A renamed file isn't found.
- A copy on the drive that's being cleared doesn't count, even in another folder.
- A drive's files that are in no record are copied to PATH. If something else has that name, or it's in a mount, a subfolder that's left alone or a recorded folder, they go to DRIVE.2/PATH, then DRIVE.3/PATH and so on, where DRIVE is the source's name. One that a recorded folder already holds at that path is already there.
- A drive's load goes to DRIVE.2/PATH too, if the folder above PATH is blocked in one of those ways.
- Copies keep their modification times where the disk allows.
- `copy` doesn't read back what it wrote. `status`, `clear` and `check` do the verifying. A load's clip is already there if its drive gives back the same SHA-256.
- If Linux won't read a clip from its drive, the clip is kept. If it won't read either of two files that `copy` has to compare, the clip is reported as not copied, unless its load then goes to another folder (see below). A file system that says it would use the cache anyway, as ext4 does with `data=journal`, counts as refusing.
- `copy` refuses a card, or the source's own drive, as its target.
- In a pooled folder, a file with several hard links never counts as a copy, since it may be on any of the pool's drives. `copy` makes another.
- A clip that's open for writing is neither copied nor removed. Linux only tells that of the user's own files, or to root, and the others are judged by their bytes and times.
- A link, a pipe, a mount, anything unreadable, or a copy in progress or left by a killed copier keeps a folder from being clear. Copying that clip to that folder again removes the leftover. If another load has taken the folder meanwhile, it has to be deleted by hand.
- A subfolder is left alone, holds no copies for its parent, and keeps it from being clear, if it's named in the command too, or has a label that's damaged, has another rule, or names another drive or card of the same pool. Any other label there is ignored, since `cp -r` brings a card's along. If a copied label has its folder left alone, remove that label.
- Once a run has said to keep a clip, it doesn't call the folder clear, even if that clip is then moved away or removed. The next run does.
- The advice prefers the folders that were named first, among those with room.
- If `clear` is interrupted and the power then fails, a removed clip may come back.

### Loads and records
- A record is the file .lastcopy.record, which is never a clip. Anything else of that name is a bad record. On a card, it's ignored.
- Fitting goes by clips and not by the card's name, so if A/ fits and has another card's record, the record gains this card's name too.
- A card's record is saved after its clips. Until then the folder has an empty record, which keeps other files out, and which `check` passes over. From a drive, the clips in such a folder stay together as a load, and stay unrecorded.
- `copy` goes on to the next name past a folder that it may not open only if it can list the folder above. Otherwise the load is reported as not copied.
- A copier has a load's folder to itself. Another that may belong there waits, and after `--wait` reports its clips as not copied.
- A clip that changes after `copy` has listed its load isn't copied, since it may belong to another load.
- If a file that decides whether a folder fits can't be read, the folder is only taken if it already holds or records every path of the load. So is one with an unreadable subfolder, or with another record below it.
- When only some clips are named, an unreadable one that wasn't named is left out of the record without a word. If the record can't be saved, that counts as one more not copied.
- The clips beside a bad record are in no record, and are copied as other files. A record that Linux can't read is reported as not copied.
- A drive passes on no record of a load that it holds none of. If it lacks part of a load, `copy` succeeds with the part that it has and the whole record, and `check` counts the rest as missing.
- A record at the very top of a drive is checked, and its load is copied to the card's name, but the top never takes a load.
- For `check`, a clip is damaged if it's locked, open for writing or in an unreadable subfolder, and missing if a link or a folder has its name. If it finds no record to check, it exits with 2 even if a subfolder is unreadable or isn't checked, and names that too.
- Any record at any depth has `check` fail for a subfolder that's left alone: an empty or a bad one too, and one in a deeper folder that's named as a drive. As elsewhere, one in litter or in another mount isn't looked for.

### Litter
- The kind has to match too. A folder called Thumbs.db or `._old` holds clips, a file called .Trashes is a clip, and a link, a pipe or a mount is never litter. Only the case of ASCII letters is ignored.
- Litter that can't be read is passed over too, as is a name of litter whose kind Linux won't tell, unless it's a card's trash or is in one. That only matters to `status` and `clear`, and `copy` doesn't mention it.
- An unfinished copy is never litter, though that of a clip such as _DSC0001.MOV has a name that begins with `._`.
- A record that has only litter counts as an empty one. A drive doesn't pass a record's litter on to the next, and a record inside litter, such as a load's that's in the trash, is ignored.
- Where litter had an earlier release copy a load twice, both folders may fit now, and the first by path is topped up.
- A drive's labeled folder that lies in a trash on its device is refused, except as the source of a `copy`.
- Nothing is copied into litter, so a card called $RECYCLE.BIN goes to $RECYCLE.BIN.2.
- If litter has the very name that a load's clip or its folder needs, the load's folder still fits, and that clip is reported as not copied until the litter is deleted by hand.
- In a card's trash, the laptop's own files are those with litter's names, `$I` files directly in $RECYCLE.BIN or in a folder there whose name begins with S-, and, anywhere in a Linux trash, those that end in .trashinfo or are called directorysizes, ignoring case. Any other file that's found there needs copies as a clip does, but is never copied, removed or counted. A label, a mark, a record, a link, a pipe, a mount or an unfinished copy there isn't a take, and holds nothing back.
