# Reviews

## 2027-01-09, at eb4adab

Four bugs. None of them had `clear` remove a clip that lacked copies.

**Tried,** with the built program:
- About 1,000 random days of 70 steps each, on three cards and four drives: shooting, formatting, litter, damaged copies, every kind of `copy`, `status`, `check`, `clear`, and six commands at once. Verdicts, removals, records and litter were checked by a separate script, and all were right.
- Names of 255 bytes, with line breaks or invalid UTF-8, or alike but for case, accents or spaces. Folders named through links, and twice.
- Killed copiers, and a copy that's rewritten, cut short or replaced by a link during `clear`.
- 200,000 frames (about 20 s a command), and 300 takes whose frames share names (5 s).

**Not tried:** real cards, FAT, exFAT, network shares, failing disks, or files that the user may not read.

Unless a case says otherwise, its folders are labeled as in README.md's "Try it".

### Bugs, worst first

**1. `check` passes, without a word, when a recorded load's folder has an old card's label.** Here red is on a device of its own and isn't pooled, and all three folders start with `--copies 1`.

    echo am > card/1.mov
    cp -r card red/A                # as crews do; the card's label comes along
    lastcopy copy card red          # 1 already there, and red/A gets its record
    lastcopy clear card red
    echo pm > card/2.mov
    lastcopy copy card red; lastcopy copy card blue
    # label all three again, with the default rule of 2 drives and 2 keepers
    lastcopy check red blue

- Right: exit 1, with red/A named. Its 1.mov is recorded and has one copy, and NOTES.md's rule 12 says that `check` only succeeds if every recorded clip has enough. NOTES.md also says that `check` doesn't look in such a subfolder, but the user isn't told that one was skipped, as `copy` and `clear` tell them.
- Seen: only red/A.2 and blue/A are listed, then `Every recorded clip has enough copies.`, exit 0. It's the same after red/A/1.mov, the last copy, is deleted. In a pool it takes no change of rule, only the card's label in the folder.

**2. A card is called safe while its trash holds the last copy of a take, in plain sight.** Card b is labeled `--drive B --keeper Cam --card --pooled`.

    echo only > b/9.mov
    cp -r b card/B; rm b/9.mov
    mkdir -p card/.Trashes/501; mv card/B card/.Trashes/501/
    lastcopy status card red blue

- Right: NOT safe, exit 1, as it is before the `mv`, and as it is if B/.lastcopy.json is deleted. README.md says that a card isn't safe while a take in its trash lacks copies, and everything here can be read.
- Seen: `card is safe to reuse: it has no clips.`, exit 0. `clear` says the same of such a card.
- The same answer is given for footage whose name begins with `$I`, such as `.Trashes/501/$Intro.mov` or `$RECYCLE.BIN/S-1/$RAB12CD/$Interview.mov`. Neither is one of Windows's index files.

**3. Frames that are alike at their start and their middle take minutes.** Give each of three drives 20 different rendered titles, of 24 frames called 0000.tga to 0023.tga. Each frame is an uncompressed 1280×720 TGA, 3.7 MB, that's transparent but for rows 600 to 659. Run `lastcopy clear red blue green`.

- Right: seconds. It takes 0.5 s if 8 bytes near each frame's start are made to differ, and README.md says that the work grows in step with the footage when frames share a name and size.
- Seen: 102 s to keep red's 480 frames (1.7 GB). `status` is slow too: 47 s against 3.3 s, for 1,000 such frames of 32 KB beside 120 earlier takes.

**4. A Mac's `._` file for a killed copier's leftover isn't taken for litter.** Kill `copy card red` partway through _DSC1.MOV, which leaves `red/A/._DSC1.MOV.6af6012b758d7a73.saving~`. Add a file with `._` before that name, as a Mac does to keep a file's attributes. Copy the card again, which removes the leftover.

- Right: the remaining file begins with `._` and isn't ours, so it's never mentioned and has no say.
- Seen: `copy red blue` exits with 1, and `clear red blue green` says `red is NOT clear`. Both say that it "is an unfinished copy". This is rare, and loses nothing.

### Gaps for the owner to decide
Each was seen, looks deliberate, and could hurt.

- **A formatted card becomes a drive if `--card` is forgotten.** Formatting removes the label and the mark, so the guard is gone just when cards are labeled again. `label b --drive B --keeper Di --pooled` was accepted, though red had a record of card B, and `clear card red b` then removed a clip with one of its two copies on that card. Rule 8 in NOTES.md promises more. Should a new label have to say `--card` or `--not-card`?
- **`copy` from a drive doesn't say that it found damage.** With red/A/1.mov corrupted, `copy red blue` put the bad bytes in blue/Red.2/A/1.mov and exited with 0. With a damaged record, it copied the clips without one and exited with 0, so `check` on the new drive no longer covers them. Should it warn, while the card may still have the take?
- **A drive is called clear while its trash holds last copies.** With load A dragged to .Trashes on both red and blue, `check` passed, and `clear red blue green` said `red is clear: it has no clips.`
- **`check` passes a load whose only copy was interrupted.** It printed `red: 1 file in no record`, then `Every recorded clip has enough copies.`, though red/A.2 had an empty record and a half-written clip. Should it name that folder?
- **Footage with litter's name is lost in a format.** A card with only `._take.mov` and `System Volume Information/1.mov` is safe to reuse.
- **A clone passes for its original.** After Bo's blue was replaced by a copy of Ann's red, `clear card blue green` removed a clip "verified on Red (Ann), Green (Bo)", though Bo keeps both.
