# Notes

## Open questions about the spec
- **Are there drops?** The spec doesn't mention pieces in hand, so nobody holds any. A check is answered only by a move on the board. With drops, about three in four puzzles of the lesson on slides would have a checkmate that isn't one.
- **Does a slide cost more than a step?** The spec asks for "few marks", so a step, a jump and a slide count as one mark each.
- **Is a king that isn't attacked, but can't move, checkmated?** The spec's checkmate needs an attack, so that board is safe. About four in five first puzzles have such a board.
- **Must a puzzle need what its lesson brings?** The spec accepts any table that fits, so it needn't. In about seven of eight puzzles from 12 on, the king's `?` changes no label under the teacher's table. One attacking `?` on each board would do in about one of twenty puzzles from 8 on, and a rare puzzle on jumps, such as `--seed 399 --puzzle 5`, is solved at par without one. Throwing those away would change the puzzles that seeds give, and make them slower to set.

## Rules that must always hold
1. Every puzzle can be solved: the table that it was made from gives each board its label.
2. Any table that gives each board its label is accepted, whether or not it's the teacher's, and no other table is.
3. A board is called checkmate only if the king is attacked and every move of the king's side leaves it attacked.
4. A slide stops at the first occupied square.
5. The threats and escapes on the screen are those of the table as it stands now.
6. Par is honest: some table solves the puzzle with that many marks, and none does with fewer.

## Other rules
- The king's side is always to move. The attackers have no king, and nothing promotes.
- The king's side uses the same table for its `?`, turned half way round.
- A solved puzzle earns one star, and two if it's solved at par before any hint is taken. Later edits never take a star away, and undoing a hint doesn't bring the second one back.
- A hint makes one cell the same as the teacher's, missing marks first. There's none while the table is solved at par.
- The player may go to the next puzzle without solving this one. Each puzzle keeps its marks, undo history and stars until the program ends.
- Keys play only while the puzzle is in sight. On the help, any key but `q` just closes it. While the terminal is too small, they do nothing, though `q` and Ctrl-C still quit.
- Nothing is saved. On leaving, the program prints the seed and the puzzle number to carry on from.
- A square next to the king shows the threats that the king would meet there, so the square behind it on a slide's line is shown as attacked.
- A lesson's new kind of mark is always in the teacher's table, though another table may solve the puzzle without it. Its extra `?` pieces are on at least one board, and not always the same one.
- Every puzzle has all three labels, and no known piece gives check at the start.
- Boards hold no more of a known piece than a shogi set does, no two pawns of a side on one file, and no known piece that could never move again.
