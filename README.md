# Invent the Missing Piece

A shogi puzzle for the terminal. One piece, `?`, has lost its identity. Mark its steps, slides and jumps in a table until every board comes out as the teacher labeled it: safe, check or checkmate. Any table that fits is accepted, and the aim is to use few marks.

     HOW ? MOVES  ☆☆     ▸ 1 CHECKMATE        2 SAFE             3 CHECK
         forward            5  4  3  2  1      5  4  3  2  1      5  4  3  2  1
      ·  ·  ·  ·  ·         ·  ·  ·  ·  ·  a   ·  ·  ·  ·  ·  a   ·  +  ·  ·  ·  a
      ·  · [·] ·  ·         ·  ·  ·  ·  ·  b   +  +  +  ·  ·  b   + ▲R  +  +  +  b
      ·  ·  ?  ·  ·         ·  ·  ·  ·  ·  c   + ▲G+ +  ·  ·  c   ·  +  ·  ○ ▽K  c
      ·  ·  ·  ·  ·         ·  +  + ▲?+▽P  d  ▲?+▲G+ +  ·  ·  d   ·  +  ·  + ▲?+ d
      ·  ·  ·  ·  ·         ·  + ▲G  + ▽K  e  ▽K  +  ·  ·  ·  e   ·  +  ·  + ▲G  e
     0 marks, par 2        ✗ now safe         ✓ safe             ✗ now safe

The puzzles never run out. They start with steps, add slides at puzzle 3 and jumps at 5, bring a second `?` at 8, and from 12 on give the king's side one too, on at least one board.

## Running it
It needs a UTF-8 terminal of at least 80×24.

    stet build
    tmp/main    # carries on where you left off, or starts your first course

A course is a seed, which always gives the same puzzles. Each puzzle's marks, stars and best table, and whether you took a hint, are kept in `.missing-piece` in your home folder. Undo history isn't kept. One game at a time can use a file.

The game saves as you play. If it can't, the top line says "Not saved" until it can again. When you leave, it checks that the file has all of your work, and makes it again if it was removed. If the work can't be kept, it says "Not saved" and exits with 1.

If you put something else in the file's place during play, such as a backup, the game leaves it alone and can't save. There's one limit: a save checks the file and then replaces it, and a copy that's made in the instant between the two can't be noticed, and is lost. So it's safest to quit before you restore a backup.

| Option | What it does |
|-|-|
| `--seed N` | Open that course, at the puzzle where you left it |
| `--puzzle N` | Open that puzzle, in whichever course opens |
| `--new` | Start a new course, and keep the others. Not with `--seed` |
| `--save FILE` | Use that file instead, so that pupils can share a machine. The name can't end in a slash |
| `--no-save` | Read and write nothing. Not with `--save` |
| `--list` | Print each saved course's seed, stars and last open puzzle, lowest seed first, and mark the one last played. It changes nothing, and works while a game is open. Not with any option but `--save` |

| Key | What it does |
|-|-|
| arrows, `h` `j` `k` `l` | Move the cursor in the table |
| space, Enter | Change the mark: a step and then a slide next to the piece, or a jump farther out |
| `x`, `c`, `u` | Erase a mark, clear the table, undo |
| `b` | Put back your best table: the first solution with the fewest marks |
| `a` | Once the puzzle has a star, put the teacher's table in place of yours. It isn't a hint and changes no stars, but if you have only one, you can't earn the second afterwards |
| Tab, `1` to `6` | Have a board explained |
| `t` | Take a hint |
| `n`, `p` | Next and previous puzzle |
| `r` | Show the record of this course. There, up and down or `k` and `j` move, Enter opens a puzzle, and `r` or Esc goes back |
| `?` | Show the rules, and how the known pieces move |
| `q` | Quit |

## What's proved
Judging a board:
- A board is judged safe exactly when the king isn't attacked, and checkmate exactly when it's attacked and no move of the king's side ends that. The replies that are found for it are exactly the legal ones.
- A piece reaches just the squares that its table gives. A slide stops at the first occupied square, and only a jump passes over a piece.

Which sign a square gets, for a given board and table:
- It shows an escape (`○`) exactly when the king can legally move there. Otherwise it shows a take or block (`□`) exactly when another piece can end a check by moving there.
- Any other square shows `×` if an attacking `?` reaches it, `+` if only known attackers do, and otherwise no threat.
- A square that the king could step to is never left without a sign, and its threats are those that the king would meet there.
- The king's own square shows a threat, as `!`, exactly when it's in check.

Every puzzle that's set:
- The teacher's table solves it at par, and no table with fewer marks does, nor the empty one. It has all three labels, and its par is the one that its lesson sets.
- No board has more of a known piece than a shogi set, two pawns of a side on one file, a pawn or a lance on its last rank, or a knight on its last two. No known piece gives check.
- The teacher's table has only steps in puzzles 1 and 2, a slide and no jump in 3 and 4, and a jump from 5 on. From 8 on some board has two attacking `?`, and from 12 on some board has one on the king's side.

Par, and what's new in the lesson, are checked each time a puzzle is made, and one that fails is thrown away. What's proved is that no puzzle that breaks those two rules gets past the checks.

Working on one puzzle:
- A table counts as a solution exactly when it gives every board its label.
- The stars are the most that any of the player's tables has earned: one for a solution, and two for one at par before any hint or look at the teacher's table. No edit, undo or hint takes a star away.
- A hint makes one differing cell the same as the teacher's, and changes no other. It's refused exactly when the puzzle is solved at par.
- Looking at the teacher's table changes nothing until the puzzle has a star. After that it puts that table in place as one edit, neither adds a star nor takes one away, and isn't noted as a hint.
- After a look with one star, nothing that the player does earns the second. That still holds after a restart, if the look was saved.
- There's a best table exactly when there's a star, and it solves the puzzle. Only a solution with fewer marks replaces it, and any such solution does.

Keeping progress:
- A puzzle that's reopened from its saved work has the same marks, stars and best table, and remembers a hint.
- Updating one puzzle's saved work changes no other puzzle's, and updating one course changes no other course.
- The save format loses nothing: progress reads back just as it was written.
- The record opens with just the puzzles that have saved work and the open one, in number order, and with the open one selected. The selection is always among the rows in sight.
- The seeds that are gathered for `--list` are just those of the saved courses, lowest first.

These are about the progress that the running game holds. Getting it into the file safely is only tested. Of the file itself, one thing is proved: `--list` only reads it.

## What's only tested
The proofs stop short of the screen, the keyboard and the disk.
- All drawing, including that it follows each edit. The tests read the page back from its characters. They compare the positions with the puzzle's, and the signs, verdicts and explanation with what a separate, plain model of shogi makes of the table that's drawn beside them.
- What each key does, that `a` leaves the cursor alone, undo, which cell a hint picks, and that a puzzle keeps its marks and stars while another is open. Long games are compared with a plain model after every key, also with keys typed ahead and a terminal that shrinks and grows.
- That the known pieces' tables are those of shogi. The proofs take them as given.
- That a lesson has no crowded boards, and no extra `?` before its time.
- That a seed gives the same puzzles as it always has, and that saved work goes back to the puzzle that it came from.
- The totals, what a row of the record says, and that a puzzle with no mark, star or hint has no row.
- That a change is saved before it's shown, that a damaged file is refused, that one game at a time uses a file, that other contents put in its place are left alone, that leaving keeps all the work or says that it couldn't, and what happens when saving fails. The tests run the whole program on a simulated disk, with kills, power cuts and failures.
- That a course isn't saved until there's room to draw its puzzle, and that a `--save` name that ends in a slash is refused.
- What `--list` prints, and that it doesn't disturb a game that's open.
- That a course of 1,000 puzzles starts and shows its record in under two seconds.
- That generating a puzzle finishes. It retries until one is good, which typically takes a tenth or two of a second, and now and then a whole one.
- That the game keeps up with a key that's held down.
- The options, the parting line, and that the terminal is put back on leaving.

Indexes, arithmetic and each `require` are checked at run time wherever the compiler hasn't ruled out a fault.
