# Reviews
Of the bugs below, 1, 2 and 4 have been fixed, and 3 and 5 are open. Of the questions for the owner, three are settled in NOTES.md: a look with one star, finding an old course, and leaving after the file has gone.

## 2027-01-08, of 8a75c57
Everything here was seen in the built program, on a pseudo-terminal. Each case starts with an empty home folder. "Solve" means space, `j`, `j`, `l`, space, which earns two stars in seed 1, puzzle 1.

### Bugs, worst first
**1. A saved game that's copied over the file during play is wiped, with no warning.**
- Input: run `--seed 1`, solve, quit, and `mv ~/.missing-piece ~/backup`. Run `--seed 2`. While it's open, `cp ~/backup ~/.missing-piece`, as a player would to get their work back. Press space and `q`. Run `--seed 1`.
- Right answer: the restored file is left alone, the top line says "Not saved", and leaving exits 1. Seed 1 then has its two stars. NOTES.md says "If something else has taken its place, that's left alone and the save fails", and that's what happens with `mv` in place of `cp`.
- What it did: it replaced the file, showed no warning and exited 0. Seed 1 opened with an empty table and ★ 0. It also replaces a file that's emptied or overwritten with `hello` during play, against rule 11.

**2. A `--save` name that ends in a slash is saved once and never again, and is then called in use.**
- Input: run `--save new/ --seed 1`, where `new` doesn't exist. Solve, quit, and run `--save new/` again.
- Right answer: nothing is made, and "Not saved" shows from the start, as NOTES.md says of a missing folder. Refusing the name would do too. No game is running the second time, so nothing is in use.
- What it did: it made a plain file `new`, and started with no warning. From the first mark on it said "Not saved", and on leaving `"new/": it already exists`. It left a `.new.….saving~` file behind. The second run exited 1 with `"new/" is in use by another game`, as it does for a file that holds `hello`. `--save new` opened with ★ 0.

**3. Some keys don't close the help (slight).**
- Input: `?`, and then Shift-Tab, Shift-Up or Ctrl-A.
- Right answer: the help closes. NOTES.md says "any key but `q` just closes it".
- What it did: the help stayed open. `A`, `é`, F1 and Esc do close it.

### For the owner to decide
These follow NOTES.md, but could hurt a player.
- **A look with one star gives up the second for good, on one key.** In seed 1, puzzle 1, mark steps forward, right and back-right, press `a` and `u`, and erase the right step. The row reads one star, best 2, par 2, with nothing to say why. Only the help and README.md warn of it. This is NOTES.md's open question.
- **A look that wasn't saved is forgotten.** With those three marks in `--save dir/game`, rename `dir`, press `a` and quit, which says "Not saved". Rename it back, start again and erase the right step: two stars.
- **A hint after two stars puts "hint" on the record for good.** Solve, and press `c` and `t`. The row then suggests that the stars came with help.
- **If a different saved game turns up at the file's name, this run's work can't be saved.** Start `--save usb/game` before `usb` is there, solve, and then put `usb` in place with an earlier game in it. That file is rightly left alone. But the top line says only "Not saved", the reason comes on leaving, and the new stars are lost.

### Tried, with nothing wrong
- About 20,000 random keys, kills and restarts over 230 puzzles from all six lessons, against a model written for this review. The verdicts, signs, marks, cursor and stars agreed after every key, and the record's row at the end of each puzzle.
- A saved game cut at every length, with a bit flipped in each byte, and doubled. All were refused and left alone.
- Symbolic links to the file, dangling and looping ones, and a linked or missing home. A file that's removed or renamed over in play, three games starting at once, a closed window, Ctrl-C, Ctrl-Z and signals.
- The lowest and highest seeds, the highest puzzle number, and carrying on by the parting line with file names that have spaces, quotes, Japanese or 255 characters.
- Held keys, pasted text, terminals from 1×1 to 300×100, and piped input. The slowest of 250 puzzles opened in 0.4 s.

Not tried: a full disk, a power cut, a file that may only be read, and a course of 1,000 puzzles. The project's tests have the last three.

## 2027-01-08, second review, of 332f371
The code is as it was for the review above, so its bugs are still open. This one looked where that didn't, and found two slight bugs and nothing worse. It too used the built program on a pseudo-terminal, with an empty home folder for each case, and "solve" means the same.

### Bugs, worst first
**4. A course that was never on the screen becomes the one last played (slight).**
- Input: run `--seed 1`, solve and quit. In a terminal of 80×23, run `--new`, which shows only "Make the terminal 80×24", and press `q`. At 80×24, run with no options.
- Right answer: seed 1 opens, with its two stars. NOTES.md says "A course counts as played once it's on the screen", and the new one never was.
- What it did: it opened the unseen course, with ★ 0. `--seed 1` still had the stars. In the same way, `--puzzle 9` in the small terminal moved the course's open puzzle to 9.

**5. Backspace doesn't erase on a terminal where it sends Ctrl-H (slight).**
- Input: on a terminal whose erase key is Ctrl-H (`stty erase ^H`), run `--seed 1`, and press space and then Backspace, which is byte 8.
- Right answer: the mark is erased. The help says "x, backspace  erase".
- What it did: nothing. `x`, Delete and byte 127 do erase.

### For the owner to decide
- **After `--new`, the old course can be found only by a seed that the player wrote down.** Run with no options, earn a star and quit. Run `--new` and quit. The old course is in the file, but no page or option lists the seeds there, and its seed is a random one of a million. Only the old course's own record and parting line gave it. Bug 4 leads to the same place.
- **Leaving doesn't notice that the file has gone.** Run `--seed 1`, solve, remove `~/.missing-piece`, and press `q`. It prints "You earned 2 stars. To carry on, …" and exits 0, but there's no file, and the stars are lost. It's the same if an older copy is moved over the file. One more edit before `q` would have made the file again, or shown "Not saved". It may be deliberate: a test has leaving succeed if saving broke only after the last change.
- **A disk that's slow to fail makes the game hard to play.** With each `fsync` made to fail after 1.5 s, moving the cursor took about 5 s to show, and 200 keys in a row were drawn once. With 3 s, a move took 11 s and `q` took 9 s. Moving the cursor changes nothing that's saved.
- **A file that can't be replaced because it's busy is called "in use by another game".** With each rename made to fail with EBUSY, as for a file that's mounted by itself in a container, the game exits 1 at the start, though no other game is running. With other failures it plays on as "Not saved".

### Tried, with nothing wrong
- 4,184 puzzles: the first 16 of 200 seeds, and 17 to 1,000 of another. No two were the same, and none repeated a board. Hints solved each one, and a model written for this review agreed. The slowest opened in 0.8 s.
- The board's explanation, whether the teacher says "Solved", and the blue squares, against that model on 5,760 screens after random keys.
- A read-only file or folder, from the start and during play, and then mended or not. A full disk, and failing syncs, renames and locks, which were injected. A kill at each of a save's writes, syncs, locks and renames, and leaving during a slow save. Nothing that was shown as saved was lost, and no failure went unreported.
- 1,000 puzzles solved in one run, and then 100,000 edits. Keys showed in about 20 ms, it used 29 MB, and starting again and opening the record took 0.3 s.
- A game saved by the build from before `a`, which opened with the same marks and record.
- The other control keys, other terminals' key codes, the mouse, keys typed after `q` or Ctrl-C, odd `TERM`s, and a closed window with SIGHUP ignored. About 35 odd command lines, and the saved file as the program's own input or output.

Not tried: a real power cut, a network disk, and a terminal that draws `▲` and `○` two columns wide, as Japanese ones may.
