# Notes

## Open questions about the spec
- **Should a card with a damaged label need `--not-card` to become a drive?** The ticket says that a damaged label can be replaced as before, so it doesn't, and forgetting `--card` there still makes a drive. The card's mark is often intact, so `label` could refuse.

## What must always hold
1. A clip is only removed while enough other copies are locked and have its exact bytes, however many people are clearing at once.
2. Hard links and two copies on one drive never count as two, and two drives that one person takes home never count as two keepers.
3. An unfinished copy never counts.
4. A card is only called safe to reuse when every clip on it qualifies.
5. Copying never overwrites footage, and never leaves part of a clip under a clip's name.
6. Asking for a report never changes anything.
7. A copy only counts by the bytes that its drive gives back.
8. Neither copying onto a labeled drive nor forgetting an option makes a folder count as another drive, or a card as a drive.
9. An unpooled card is only called safe when all of it was checked.

## Other rules
- A clip is any regular file, sidecars and hidden files too, since formatting a card loses those as well.
- Each file is handled alone, so a reused card's take can be split between A/ and A.2/, and another take's frame with the same name and bytes counts as a copy. The owner wants takes kept together, in a later ticket.
- All the folders in a command have to carry the same rule, and folders on one drive the same keeper, or it's refused. To change the rule, label each folder again.
- A label is the file .lastcopy.json, with an empty mark beside it, such as .lastcopy.drive-0123456789abcdef. Neither is a clip, in any folder. `clear` leaves them and the empty folders, but formatting a card removes them.
- A card that had a drive copied onto it still needs `--card` or `--not-card` when it's labeled again.
- Copying between two folders whose labels say exactly the same calls for no new label, since they're one drive.
- A label that Linux can't read may be a card's, so replacing it takes `--card` or `--not-card`.
- A bind mount of a card's subfolder isn't the card's top. `status` and `clear` refuse part of a card wherever it comes in the command.
- Labeling waits for the commands that are using the folder.
- Names of drives and keepers ignore case and spaces at their ends. They can't be blank, start with a dot, or contain a slash or a control character.
- A copy has the clip's file name, ignoring case and spaces at its ends, and may be anywhere below a labeled folder. A renamed file isn't found.
- A copy on the drive that's being cleared doesn't count, even in another folder.
- A card's clips are copied to DRIVE/PATH, where DRIVE is the card's name, and a drive's to PATH. If something else has that name, or it's in a mount or a subfolder that's left alone, they go to DRIVE.2/PATH, then DRIVE.3/PATH and so on. They keep their modification times where the disk allows.
- `copy` doesn't read back what it wrote. `status` and `clear` do the verifying.
- If Linux won't read a clip from its drive, the clip is kept. If it won't read either of two files that `copy` has to compare, the clip is reported as not copied. A file system that says it would use the cache anyway, as ext4 does with `data=journal`, counts as refusing.
- `copy` refuses a card, or the source's own drive, as its target.
- In a pooled folder, a file with several hard links never counts as a copy, since it may be on any of the pool's drives. `copy` makes another.
- A clip that's open for writing is neither copied nor removed. Linux only tells that of the user's own files, or to root, and the others are judged by their bytes and times.
- A link, a pipe, a mount, anything unreadable, or a copy in progress or left by a killed copier keeps a folder from being clear. Copying that clip again removes the leftover.
- A subfolder is left alone, holds no copies for its parent, and keeps it from being clear, if it's named in the command too, or has a label that's damaged, has another rule, or names another drive or card of the same pool. Any other label there is ignored, since `cp -r` brings a card's along. If a copied label has its folder left alone, remove that label.
- Once a run has said to keep a clip, it doesn't call the folder clear, even if that clip is then moved away or removed. The next run does.
- The advice prefers the folders that were named first, among those with room.
- If `clear` is interrupted and the power then fails, a removed clip may come back.
