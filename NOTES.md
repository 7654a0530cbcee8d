# Notes

## Open questions about the spec
- **Are there drops?** The spec doesn't mention pieces in hand, so nobody holds any. A check is answered only by a move on the board.
- **Does a slide cost more than a step?** The spec asks for "few marks", so a step, a jump and a slide count as one mark each.
- **Is a king that isn't attacked, but can't move, checkmated?** The spec's checkmate needs an attack, so that board is safe.

## Rules that must always hold
1. Every puzzle can be solved: the table that it was made from gives each board its label.
2. Any table that gives each board its label is accepted, whether or not it's the teacher's, and no other table is.
3. A board is called checkmate only if the king is attacked and every move of the king's side leaves it attacked.
4. A slide stops at the first occupied square.
5. The threats and escapes on the screen are those of the table as it stands now.
6. Par is honest: some table solves the puzzle with that many marks, and none does with fewer.
