# Notes

## Rules that must always hold
1. Every puzzle can be solved: the table that it was made from gives each board its label.
2. Any table that gives each board its label is accepted, whether or not it's the teacher's, and no other table is.
3. A board is called checkmate only if the king is attacked and every move of the king's side leaves it attacked.
4. A slide stops at the first occupied square.
5. The threats and escapes on the screen are those of the table as it stands now.
6. Par is honest: some table solves the puzzle with that many marks, and none does with fewer.
7. A seed always gives the same puzzles. Saved work names its puzzle only by seed and number.
8. A puzzle has a best table exactly when it has a star, and that table solves it.
9. A look (`a`) shows nothing of the teacher's table until the puzzle has a star, and neither adds a star nor takes one away.
10. Playing one puzzle never changes the saved work on another, in this course or any other.
11. While saving works, a star or a hint is saved before it's shown. Starting again never adds or removes a star or forgets a hint, whether the game was quit or killed or its window was closed.
12. The game replaces only the contents that it last read or wrote, or a copy with the very same bytes. Anything else is left alone, even an older save of its own, and so is a file that can't be read, is empty or cut short, isn't a saved game, or is in use by another game. README.md's limits give the one exception.
13. Unless it's run with `--no-save`, a game that leaves without saying "Not saved" has all of its work in the file, even if it leaves by Ctrl-C or a signal. A file that holds just what a save would write is enough, even if it can't be written and the top line said "Not saved".

## Other rules
### Boards and puzzles
- A king that isn't attacked is safe, even if its side can't move.
- The square behind the king on a slide's line is shown as attacked.
- A puzzle needn't need what its lesson brings. The king's `?` may change no label, one attacking `?` may be enough, and a table without the new kind of mark may solve it, even at par. The extra `?` pieces aren't always on the same board.

### Playing
- A hint puts in missing marks before it erases stray ones.
- A look leaves nothing to undo if the table is already the teacher's. That table is then edited and saved like any other.
- A table that came from hints or a look can be the best, by the same rule as any other. `b` puts the best back as one edit, and does nothing if there's none.
- On the record, the selection stops at the ends, and keys that the page doesn't list do nothing.
- Keys play only while the puzzle is in sight, though `q` and Ctrl-C always quit. While the terminal is too small, the others do nothing.
- On the help, any other character, or a plain key such as Esc, Enter, Tab or an arrow, just closes it. A key with Ctrl or Alt doesn't, and nor does Shift-Tab or a shifted arrow.

### Saving
- A course counts as played once its puzzle is on the screen, and is saved just before that's drawn. Until then, neither the course last played nor any open puzzle changes in the file. A game that found no file makes one with no courses, so that it has the file to itself.
- A second game on a file that's in use says so and exits 1. A killed game doesn't block the next.
- A save that fails is tried again after each key and every second.
- If the file is removed during play, the next save makes it again with every course in it. If it has other contents, however they got there, the save fails.
- A `--save` name that ends in a slash, or a link to such a name, is refused before the screen is taken over. The game names it, exits 1 and makes nothing.
- A `--save` file whose folder is missing, or that may be read but not written, is a save that fails. The folder isn't made. A home folder that doesn't exist counts as none.
- A puzzle's saved stars are worked out again from its tables when it's opened, though its best table earns no more than was saved. That changes nothing unless the file was forged.

### What's printed
- The parting line gives the course's total, and the options that open the same puzzle from the same file.
- `--list` prints a line such as `seed 9: 1 star, puzzle 3 (last played)` for each course, or `No saved courses` if there's no file or no course. It needs no terminal, and refuses a bad file, a bad name or a missing home folder as a start does.
- In both, a total of 1,000 or more has commas.
