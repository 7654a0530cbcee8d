# Reviews

## 2027-01-08, of 8a75c57
Everything here was seen in the built program, on a pseudo-terminal. Each case starts with an empty home folder. "Solve" means space, `j`, `j`, `l`, space, which earns two stars in seed 1, puzzle 1.

### Bugs, worst first
**1. A saved game that's copied over the file during play is wiped, with no warning.**
- Input: run `--seed 1`, solve, quit, and `mv ~/.missing-piece ~/backup`. Run `--seed 2`. While it's open, `cp ~/backup ~/.missing-piece`, as a player would to get their work back. Press space and `q`. Run `--seed 1`.
- Right answer: the restored file is left alone, the top line says "Not saved", and leaving exits 1. Seed 1 then has its two stars. NOTES.md says "If something else has taken its place, that's left alone and the save fails", and that's what happens with `mv` in place of `cp`.
- What it did: it replaced the file, showed no warning and exited 0. Seed 1 opened with an empty table and ★ 0. It also replaces a file that's emptied or overwritten with `hello` during play, against rule 11.

**2. A `--save` name that ends in a slash is saved once and never again, and is then called in use.**
- Input: run `--save new/ --seed 1`, where `new` doesn't exist. Solve, quit, and run `--save new/` again.
- Right answer: nothing is made, and "Not saved" shows from the start, as NOTES.md says of a missing folder. Refusing the name would do too. No game is running the second time, so nothing is in use.
- What it did: it made a plain file `new`, and started with no warning. From the first mark on it said "Not saved", and on leaving `"new/": it already exists`. It left a `.new.….saving~` file behind. The second run exited 1 with `"new/" is in use by another game`, as it does for a file that holds `hello`. `--save new` opened with ★ 0.

**3. Some keys don't close the help (slight).**
- Input: `?`, and then Shift-Tab, Shift-Up or Ctrl-A.
- Right answer: the help closes. NOTES.md says "any key but `q` just closes it".
- What it did: the help stayed open. `A`, `é`, F1 and Esc do close it.

### For the owner to decide
These follow NOTES.md, but could hurt a player.
- **A look with one star gives up the second for good, on one key.** In seed 1, puzzle 1, mark steps forward, right and back-right, press `a` and `u`, and erase the right step. The row reads one star, best 2, par 2, with nothing to say why. Only the help and README.md warn of it. This is NOTES.md's open question.
- **A look that wasn't saved is forgotten.** With those three marks in `--save dir/game`, rename `dir`, press `a` and quit, which says "Not saved". Rename it back, start again and erase the right step: two stars.
- **A hint after two stars puts "hint" on the record for good.** Solve, and press `c` and `t`. The row then suggests that the stars came with help.
- **If a different saved game turns up at the file's name, this run's work can't be saved.** Start `--save usb/game` before `usb` is there, solve, and then put `usb` in place with an earlier game in it. That file is rightly left alone. But the top line says only "Not saved", the reason comes on leaving, and the new stars are lost.

### Tried, with nothing wrong
- About 20,000 random keys, kills and restarts over 230 puzzles from all six lessons, against a model written for this review. The verdicts, signs, marks, cursor and stars agreed after every key, and the record's row at the end of each puzzle.
- A saved game cut at every length, with a bit flipped in each byte, and doubled. All were refused and left alone.
- Symbolic links to the file, dangling and looping ones, and a linked or missing home. A file that's removed or renamed over in play, three games starting at once, a closed window, Ctrl-C, Ctrl-Z and signals.
- The lowest and highest seeds, the highest puzzle number, and carrying on by the parting line with file names that have spaces, quotes, Japanese or 255 characters.
- Held keys, pasted text, terminals from 1×1 to 300×100, and piped input. The slowest of 250 puzzles opened in 0.4 s.

Not tried: a full disk, a power cut, a file that may only be read, and a course of 1,000 puzzles. The project's tests have the last three.
