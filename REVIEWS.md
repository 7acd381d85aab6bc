# Reviews

## 2027-01-09, at eb4adab

Four bugs. None of them had `clear` remove a clip that lacked copies.

**Tried,** with the built program:
- About 1,000 random days of 70 steps each, on three cards and four drives: shooting, formatting, litter, damaged copies, every kind of `copy`, `status`, `check`, `clear`, and six commands at once. Verdicts, removals, records and litter were checked by a separate script, and all were right.
- Names of 255 bytes, with line breaks or invalid UTF-8, or alike but for case, accents or spaces. Folders named through links, and twice.
- Killed copiers, and a copy that's rewritten, cut short or replaced by a link during `clear`.
- 200,000 frames (about 20 s a command), and 300 takes whose frames share names (5 s).

**Not tried:** real cards, FAT, exFAT, network shares, failing disks, or files that the user may not read.

Unless a case says otherwise, its folders are labeled as in README.md's "Try it".

### Bugs, worst first

**1. `check` passes, without a word, when a recorded load's folder has an old card's label.** Here red is on a device of its own and isn't pooled, and all three folders start with `--copies 1`.

    echo am > card/1.mov
    cp -r card red/A                # as crews do; the card's label comes along
    lastcopy copy card red          # 1 already there, and red/A gets its record
    lastcopy clear card red
    echo pm > card/2.mov
    lastcopy copy card red; lastcopy copy card blue
    # label all three again, with the default rule of 2 drives and 2 keepers
    lastcopy check red blue

- Right: exit 1, with red/A named. Its 1.mov is recorded and has one copy, and NOTES.md's rule 12 says that `check` only succeeds if every recorded clip has enough. NOTES.md also says that `check` doesn't look in such a subfolder, but the user isn't told that one was skipped, as `copy` and `clear` tell them.
- Seen: only red/A.2 and blue/A are listed, then `Every recorded clip has enough copies.`, exit 0. It's the same after red/A/1.mov, the last copy, is deleted. In a pool it takes no change of rule, only the card's label in the folder.

**2. A card is called safe while its trash holds the last copy of a take, in plain sight.** Card b is labeled `--drive B --keeper Cam --card --pooled`.

    echo only > b/9.mov
    cp -r b card/B; rm b/9.mov
    mkdir -p card/.Trashes/501; mv card/B card/.Trashes/501/
    lastcopy status card red blue

- Right: NOT safe, exit 1, as it is before the `mv`, and as it is if B/.lastcopy.json is deleted. README.md says that a card isn't safe while a take in its trash lacks copies, and everything here can be read.
- Seen: `card is safe to reuse: it has no clips.`, exit 0. `clear` says the same of such a card.
- The same answer is given for footage whose name begins with `$I`, such as `.Trashes/501/$Intro.mov` or `$RECYCLE.BIN/S-1/$RAB12CD/$Interview.mov`. Neither is one of Windows's index files.

**3. Frames that are alike at their start and their middle take minutes.** Give each of three drives 20 different rendered titles, of 24 frames called 0000.tga to 0023.tga. Each frame is an uncompressed 1280×720 TGA, 3.7 MB, that's transparent but for rows 600 to 659. Run `lastcopy clear red blue green`.

- Right: seconds. It takes 0.5 s if 8 bytes near each frame's start are made to differ, and README.md says that the work grows in step with the footage when frames share a name and size.
- Seen: 102 s to keep red's 480 frames (1.7 GB). `status` is slow too: 47 s against 3.3 s, for 1,000 such frames of 32 KB beside 120 earlier takes.

**4. A Mac's `._` file for a killed copier's leftover isn't taken for litter.** Kill `copy card red` partway through _DSC1.MOV, which leaves `red/A/._DSC1.MOV.6af6012b758d7a73.saving~`. Add a file with `._` before that name, as a Mac does to keep a file's attributes. Copy the card again, which removes the leftover.

- Right: the remaining file begins with `._` and isn't ours, so it's never mentioned and has no say.
- Seen: `copy red blue` exits with 1, and `clear red blue green` says `red is NOT clear`. Both say that it "is an unfinished copy". This is rare, and loses nothing.

### Gaps for the owner to decide
Each was seen, looks deliberate, and could hurt.

- **A formatted card becomes a drive if `--card` is forgotten.** Formatting removes the label and the mark, so the guard is gone just when cards are labeled again. `label b --drive B --keeper Di --pooled` was accepted, though red had a record of card B, and `clear card red b` then removed a clip with one of its two copies on that card. Rule 8 in NOTES.md promises more. Should a new label have to say `--card` or `--not-card`?
- **`copy` from a drive doesn't say that it found damage.** With red/A/1.mov corrupted, `copy red blue` put the bad bytes in blue/Red.2/A/1.mov and exited with 0. With a damaged record, it copied the clips without one and exited with 0, so `check` on the new drive no longer covers them. Should it warn, while the card may still have the take?
- **A drive is called clear while its trash holds last copies.** With load A dragged to .Trashes on both red and blue, `check` passed, and `clear red blue green` said `red is clear: it has no clips.`
- **`check` passes a load whose only copy was interrupted.** It printed `red: 1 file in no record`, then `Every recorded clip has enough copies.`, though red/A.2 had an empty record and a half-written clip. Should it name that folder?
- **Footage with litter's name is lost in a format.** A card with only `._take.mov` and `System Volume Information/1.mov` is safe to reuse.
- **A clone passes for its original.** After Bo's blue was replaced by a copy of Ann's red, `clear card blue green` removed a clip "verified on Red (Ann), Green (Bo)", though Bo keeps both.

## 2027-01-09, second review, at 97ef535

Four more bugs. In the first two, `clear` removes a clip on the strength of copies that shouldn't count. The code hasn't changed since the review above, so its bugs stand too.

**Tried,** with the built program, where that review didn't look:
- Failing disks, by strace: about 27,000 runs of all five commands, with one system call failing, that call failing from then on, or a kill. None lost a clip, left part of one under its name or called an unsafe card safe, and each cut-short copy finished when it was run again. Bug 3 came from here. Otherwise, only a false "no such file" for a record misled it: `check` and `copy` then went on as if it had been deleted.
- Files and folders that may not be read or written, and a target that won't take a large file.
- A clip of 4.4 GB (14 MB of memory, and a changed byte near its end was found), with Ctrl-C, SIGTERM and SIGHUP during its copy.
- 32,000 frames in one folder, 400 loads of one card with 128 open files allowed, and 1,000 takes of 100 frames that share names (27 s to clear, against 9 s for 500).
- Dates from 1601 to the largest, a path of 12,000 bytes, odd names for the labeled folders, and odd options.

**Not tried:** real cards, FAT, exFAT, network shares, or a second user.

Unless a case says otherwise, its folders are labeled as in README.md's "Try it".

### Bugs, worst first

**1. `copy` puts new footage in a drive's Linux trash, and `clear` counts it there.** The crew throws away the morning's copies, meaning to copy the whole card at lunch. Linux's file managers move them to .Trash-1000 on the drive, as the `mv` does here.

    echo am > card/1.mov
    lastcopy copy card red; lastcopy copy card blue
    for d in red blue; do mkdir -p $d/.Trash-1000/files; mv $d/A $d/.Trash-1000/files/; done
    echo pm > card/2.mov
    lastcopy copy card red; lastcopy copy card blue
    lastcopy clear card red blue

- Right: the card goes to red/A and blue/A, or else its clips are kept. README.md says that "nothing in a drive's trash counts as a copy", and this is the trash of the system that the program runs on. The ticket's litter doesn't include .Trash-1000, so its files are clips, but no owner would want a new take delivered there.
- Seen: `copied card/2.mov to red/.Trash-1000/files/A/2.mov`, and the same for blue. `status` and `check` pass, and `clear` removes both clips, "verified on Red (Ann), Blue (Bo)". Every exit code is 0. Once the trash is emptied, both takes are gone, though nobody threw 2.mov away.

**2. A drive that's copied into a folder on another drive passes for the original, keeper and all.** Here red is on a device of its own and isn't pooled. Ann keeps both red and green.

    echo one > card/1.mov
    lastcopy copy card green
    cp -r blue red/                 # a backup of Bo's drive, on Ann's
    lastcopy copy card red/blue
    lastcopy clear card red/blue green

- Right: red/blue is refused or counts as Ann's, and the clip is kept. NOTES.md's rule 8 says that copying onto a labeled drive never makes a folder count as another drive, and rule 2 that one person never counts as two keepers. Unlike the clone in the review above, this isn't README.md's exception, since red's own label and mark are intact, one folder up.
- Seen: `removed 1.mov: verified on Blue (Bo), Green (Ann)`, exit 0. Bo's drive never had the clip, and Ann takes both copies home. `check red/blue green` passes too. It's only refused if red is named as well.

**3. `copy` spins and eats the machine's memory if it loses access to its target.** Give red two loads, A with a clip of 1.5 GB and A.2 with a small one. Start `lastcopy copy red blue --wait 1s`, and run `chmod 0 blue` half a second later, while A is being copied. File modes have to bind the program, as they do for anyone but root. A share whose login expires may do the same.

- Right: A.2's clip is reported as not copied, with exit 1, at once.
- Seen: no end and no message, with one core busy and 14 GB of memory taken in 60 s. When access was given back, it copied the load to `blue/A.2.48892841` and exited with 0.

**4. A load inside an interrupted load's folder is parted from its record.** Copy a card with 1.mov to red, and rename red/A to red/am. Kill the copy of the card's next load after its first clip, delete the leftover, and move red/am into red/A. Run `lastcopy copy red blue`.

- Right: am's clip and its record arrive in one folder. README.md says that recorded loads go "with their records".
- Seen: exit 0, with the clip in blue/A/am and only the record in blue/Red.2/A/am. `check red blue` then says `blue/Red.2/A/am: 1 clip, 1 missing` of the fresh copy. This is rare, and loses nothing.

### Gaps for the owner to decide
Each was seen, looks deliberate, and could hurt.

- **`clear` takes frames out of a take that was never copied.** T2 began with three black frames, the same as those of T1, which had been copied. `clear` removed them from the card and kept the rest. After the copies that it asked for, T2 lacked those frames on both drives and in its record, and `check` passed. Should a copy have to be in the same take's folder?
- **`check` passes a clip that was misread from the card.** With one read of the card giving wrong bytes, `copy card red`, `copy red blue` and `check red blue` all succeeded, with both copies bad. `status` caught it. README.md says to run "`status` or `check` afterward", but only `status` will do before a format.
- **`check` passes a load that lacks a clip that couldn't be read.** That clip is left out of the record. A full `copy` says so, but `copy card red 1.mov` exits with 0, without a word about 2.mov.
- **A card whose trash can't be listed is safe to reuse.** With the only copy of a take in an unreadable .Trashes/501, `status` said `it has no clips`. Should it say that it couldn't look?
- **A folder in memory counts as a drive.** An unpooled folder on tmpfs was labeled as Red, and `clear` relied on its copy, which a restart would lose.
- **One person counts as two keepers** if they're typed as `Ann Lee` and `Ann  Lee` (two spaces), or as `Işık` and `IŞIK`. `clear` removed the clip both times.
- **In a pool, a hard link counts once its other name is gone.** `status` refused blue's link to a file on red. After red's name was deleted, `clear` relied on that link.
- **An unreadable lost+found fails every `check`.** Ext4 drives have one that only root may read. With one on each drive, `check` and `copy red blue` exited with 1, and red was never clear, though every clip was sound. A crew may learn to ignore those failures.
- **A take in a card's Windows trash holds the card back even if it has its copies,** since Windows renames it. The report says that it may lack them.
- **A card's empty folders aren't copied,** such as a P2 card's CONTENTS/VOICE, and nothing says so. Software that expects the card's whole layout may miss them.
