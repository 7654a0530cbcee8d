# Notes

## Open questions about the spec
None.

## Rules that must always hold
1. Every puzzle can be solved: the table that it was made from gives each board its label.
2. Any table that gives each board its label is accepted, whether or not it's the teacher's, and no other table is.
3. A board is called checkmate only if the king is attacked and every move of the king's side leaves it attacked.
4. A slide stops at the first occupied square.
5. The threats and escapes on the screen are those of the table as it stands now.
6. Par is honest: some table solves the puzzle with that many marks, and none does with fewer.
7. While saving works, quitting and starting again never adds or removes a star, and never forgets a hint.
8. Playing one puzzle never changes the saved work on another, in this course or any other.
9. A puzzle has a best table exactly when it has a star, and that table solves it.
10. While saving works, a star or a hint is saved before it's shown, so a closed window or a killed game loses neither.
11. A file that can't be read, is empty or cut short, or isn't this game's is never changed. Nor is one that another game is using.
12. A seed always gives the same puzzles. Saved work names its puzzle only by seed and number.
13. `a` shows nothing of the teacher's table until the puzzle has a star.
14. Pressing `a` neither adds a star nor takes one away.
15. The game never replaces contents that it didn't itself read at the start or write. README.md gives the one limit.
16. Unless it's run with `--no-save`, a game that leaves without saying "Not saved" has all of its work in the file.

## Other rules
- There are no drops. A check is answered only by a move on the board.
- A step, a jump and a slide count as one mark each.
- A king that isn't attacked is safe, even if its side can't move.
- A puzzle needn't need what its lesson brings. The king's `?` may change no label, one attacking `?` may be enough, and a puzzle on jumps may be solved at par without one.
- The king's side is always to move. The attackers have no king, and nothing promotes.
- The king's side uses the same table for its `?`, turned half way round.
- A solved puzzle earns one star, and two if it's solved at par before any hint or look at the teacher's table. Later edits never take a star away, and neither undo nor starting again brings the second one back.
- A hint makes one cell the same as the teacher's, missing marks first. There's none while the table is solved at par.
- Once a puzzle has a star, `a` puts the teacher's table in place of the player's as one edit, and leaves the cursor where it is. If the table is already the teacher's, there's nothing more to undo.
- A look at the teacher's table with one star gives up the second for good, as a hint does. The record doesn't say "hint" for it.
- The teacher's table is then edited and saved like any other, and becomes the best only if it has fewer marks.
- The player may go to the next puzzle without solving this one. Each puzzle keeps its undo history until the program ends.
- A puzzle's best is the solving table with the fewest marks that the player has reached, hinted or not, and on a tie the earlier one. `b` puts it back as one edit, and does nothing if there's none.
- The record has a row for each puzzle of the course that has a mark, a star or a hint, and for the open one, which is selected first. The selection stops at the ends, and keys that the page doesn't list do nothing.
- Keys play only while the puzzle is in sight. On the help, any key but `q` just closes it. While the terminal is too small, they do nothing, though `q` and Ctrl-C still quit.
- What's saved is the course last played, each course's last open puzzle, and each puzzle's marks, stars, best table and whether a hint was taken.
- A course counts as played once its puzzle is on the screen, and is saved just before that's drawn. While the terminal is still too small, no course is added, and the last course and its open puzzle stay as they were. A game that found no file makes one with no courses, so that it has the file to itself.
- On leaving, the program prints the course's total and the options that open the same puzzle from the same file.
- `--list` prints a line such as `seed 9: 1 star, puzzle 3 (last played)` for each course, or `No saved courses` if there's no file or no course. It needs no terminal, and refuses a bad file or a missing home folder as a start does. A total of 1,000 or more has commas, as in the parting line.
- A second game on a file that's in use says so and exits 1. A killed game doesn't block the next.
- If a save fails, the top line says "Not saved", and it's tried again after each key and every second.
- On leaving, even by Ctrl-C or a signal, the game reads the file. One that holds just what a save would write is fine, even if it can't be written and the top line said "Not saved". Otherwise the game saves, and if that fails it says "Not saved" and exits 1.
- A `--save` name that ends in a slash, or a link to such a name, is refused before the screen is taken over, and by `--list` too. The game names it, exits 1 and makes nothing.
- A `--save` file whose folder is missing, or that may be read but not written, is a save that fails. The folder isn't made. A home folder that doesn't exist counts as none.
- A puzzle's saved stars are worked out again from its tables when it's opened, though its best table earns no more than was saved. That changes nothing unless the file was forged.
- If the file is removed during play, the next save makes it again with every course in it, and so does leaving. If it has other contents than the game last read or wrote, even an older save of its own, they're left alone and the save fails, however they got there. A copy with the very same bytes is harmless.
- A square next to the king shows the threats that the king would meet there, so the square behind it on a slide's line is shown as attacked.
- A lesson's new kind of mark is always in the teacher's table, though another table may solve the puzzle without it. Its extra `?` pieces are on at least one board, and not always the same one.
- Every puzzle has all three labels, and no known piece gives check at the start.
- Boards hold no more of a known piece than a shogi set does, no two pawns of a side on one file, and no known piece that could never move again.
