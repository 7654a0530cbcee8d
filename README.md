# Invent the Missing Piece

This is a puzzle game for the terminal, which gives you practice at seeing check and checkmate in shogi, or Japanese chess. One piece, `?`, has lost its identity. A teacher shows you several small boards that have it on them, and tells you how the king stands on each. Your job is to invent a way for `?` to move that makes the teacher right about every board. You don't need to know shogi, since the game's help shows how the other pieces move.

## How to play
### The boards and their labels
Pieces with `▲` are yours, and attack up the board. Pieces with `▽` are on the king's side, which faces down and is always to move. The letters stand for king (`K`), rook (`R`), bishop (`B`), gold (`G`), silver (`S`), knight (`N`), lance (`L`) and pawn (`P`). Unlike in shogi, you have no king, no piece promotes, and a captured piece is never dropped back on the board.

The teacher gives each board one of three labels.
- **Safe** means that the king isn't attacked.
- **Check** means that it's attacked, but its side can end that by moving the king, taking the attacker or blocking it.
- **Checkmate** means that it's attacked, and no move ends that.

### The table
You say how `?` moves by marking cells in a table, which has the piece in the middle. There are three kinds of mark.
- A **step** (`●`) moves one square in that direction.
- A **slide** (an arrow, such as `↑`) moves any distance in that direction, and stops at the first occupied square.
- A **jump** (`◆`) goes in an outer cell, and passes over anything in between.

Every `?` moves by the same table, though one on the king's side has it turned half way round.

### The signs
After each edit, the line under a board says how it now comes out, with `✓` if that's its label and `✗` if it isn't. The signs on its squares show why.

| Sign | What it means |
|-|-|
| `×` | Your `?` attacks this square. |
| `+` | Only your other pieces attack it. |
| `○` | The king can safely move there. |
| `□` | Another piece can end the check by taking or blocking there. |
| `!` | The king is in check. |

### Par and stars
A table solves the puzzle when every board has a `✓`, whether or not it's the table that the teacher had in mind. **Par** is the fewest marks that can solve it, where a step, a slide and a jump count as one each.

A solution earns one **star**. It earns two if it's at par and you've had no help, which means neither a hint nor a look at the teacher's table. You never lose a star that you've earned. But if you take help before you have the second, you give it up for good, and neither undo nor starting again brings it back.

### A first puzzle
You need Stet, and a UTF-8 terminal of at least 80×24. Run these commands in the project's folder. With `--no-save`, the puzzle starts empty even if you've played it before.

    stet build
    tmp/main --no-save --seed 1

The table is at the left of the screen, with the cursor in brackets.

     HOW ? MOVES  ☆☆     ▸ 1 CHECKMATE        2 SAFE             3 CHECK
         forward            5  4  3  2  1      5  4  3  2  1      5  4  3  2  1
      ·  ·  ·  ·  ·         ·  ·  ·  ·  ·  a   ·  ·  ·  ·  ·  a   ·  +  ·  ·  ·  a
      ·  · [·] ·  ·         ·  ·  ·  ·  ·  b   +  +  +  ·  ·  b   + ▲R  +  +  +  b
      ·  ·  ?  ·  ·         ·  ·  ·  ·  ·  c   + ▲G+ +  ·  ·  c   ·  +  ·  ○ ▽K  c
      ·  ·  ·  ·  ·         ·  +  + ▲?+▽P  d  ▲?+▲G+ +  ·  ·  d   ·  +  ·  + ▲?+ d
      ·  ·  ·  ·  ·         ·  + ▲G  + ▽K  e  ▽K  +  ·  ·  ·  e   ·  +  ·  + ▲G  e
     0 marks, par 2        ✗ now safe         ✓ safe             ✗ now safe

Press space to mark a step forward, which puts the king of board 3 in check. Then press `j`, `j` and `l` to move the cursor down twice and to the right, and space to mark a step there. That's checkmate on board 1, so you've solved the puzzle at par and earned both stars.

     HOW ? MOVES  ★★     ▸ 1 CHECKMATE        2 SAFE             3 CHECK
         forward            5  4  3  2  1      5  4  3  2  1      5  4  3  2  1
      ·  ·  ·  ·  ·         ·  ·  ·  ·  ·  a   ·  ·  ·  ·  ·  a   ·  +  ·  ·  ·  a
      ·  ·  ●  ·  ·         ·  ·  ·  ·  ·  b   +  +  +  ·  ·  b   + ▲R  +  +  +  b
      ·  ·  ?  ·  ·         ·  ·  ·  ×  ·  c   × ▲G+ +  ·  ·  c   ·  +  ·  ○ ▽K! c
      ·  ·  · [●] ·         ·  +  + ▲?+▽P  d  ▲?+▲G+ +  ·  ·  d   ·  +  ·  + ▲?+ d
      ·  ·  ·  ·  ·         ·  + ▲G  + ▽K! e  ▽K  ×  ·  ·  ·  e   ·  +  ·  + ▲G  e
     2 marks, par 2        ✓ checkmate        ✓ safe             ✓ check

The teacher says "Solved at par! The very piece I had in mind. Press n to go on." If you press `q` now, the game ends with this line.

    You earned 2 stars. To carry on, run with --no-save --seed 1 --puzzle 1

The puzzles never run out, and they come in lessons. They start with steps, add slides at puzzle 3 and jumps at 5, bring a second `?` at 8, and from 12 on give the king's side one too, on at least one board.

### The keys
| Key | What it does |
|-|-|
| arrows, `h` `j` `k` `l` | Move the cursor in the table. |
| space, Enter | Change the mark. Next to the piece it becomes a step, a slide and then nothing, and farther out a jump and then nothing. |
| `x`, Backspace, Delete | Erase the mark. |
| `c` | Clear the table. |
| `u` | Undo the last edit to this puzzle. |
| `b` | Put back your best table, which is your first solution with the fewest marks. |
| `t` | Take a hint, which makes one cell the same as in the teacher's table. |
| `a` | Look at the teacher's table, which takes the place of yours. This works only once the puzzle has a star. |
| Tab, `1` to `6` | Pick the board that the teacher explains, which has `▸` beside it. |
| `n`, `p` | Go to the next or the previous puzzle, whether or not you've solved this one. |
| `r` | Show the record of the puzzles that you've worked on. There, up and down or `k` and `j` move, Enter opens a puzzle, and `r` or Esc goes back. |
| `?` | Show the help, which gives the rules and how the known pieces move. |
| `q` | Quit. |

## Courses and saving
A **course** is a series of puzzles. It's named by a number, its **seed**, which always gives the same puzzles. With no options, `tmp/main` carries on where you left off, or starts your first course.

The game saves as you play, in `.missing-piece` in your home folder. It keeps your place in each course, and each puzzle's marks, stars and best table, and whether you took a hint. Undo history lasts only until you quit.

If the game can't save, the top line says "Not saved" until it can again. When you leave, it checks that the file has all of your work, and makes it again if it was removed. If the work can't be kept, it says "Not saved" and exits with 1.

| Option | What it does |
|-|-|
| `--seed N` | Open that course, at the puzzle where you left it. |
| `--puzzle N` | Open that puzzle, in whichever course opens. |
| `--new` | Start a new course, and keep the others. It can't be used with `--seed`. |
| `--save FILE` | Use that file instead, so that pupils can share a machine. The name can't end in a slash. |
| `--no-save` | Read and write nothing. It can't be used with `--save`. |
| `--list` | Print each saved course's seed, stars and last open puzzle, lowest seed first, and mark the one last played. It changes nothing, and works while a game is open. It takes no other option but `--save`. |

## Known limits
- Backspace doesn't erase on a terminal where it sends Ctrl-H, though `x` does.
- Shift-Tab, shifted arrows, and keys such as Ctrl-A and Alt-X don't close the help.
- Setting a puzzle typically takes a tenth or two of a second, and now and then a whole one.
- Only one game at a time can use a file.
- A disk that's slow to fail delays keys by seconds.
- A file that's too busy to be replaced is called "in use by another game", even if no other game is running.
- While another saved game has the file's name, this run's work can't be saved. The game leaves alone whatever you put in the file's place during play, such as a backup.
- A save checks the file and then replaces it. A copy that's made over it in the instant between the two can't be noticed, and is lost. So it's safest to quit before you restore a backup.
- A look at the teacher's table that wasn't saved is forgotten, so the second star can still be earned after you start again.

## What's proved
The compiler proves these for every input, when you run `stet prove`.

### Judging a board
- A board is judged safe exactly when the king isn't attacked, and checkmate exactly when it's attacked and no move of the king's side ends that. The replies that are found for it are exactly the legal ones.
- A piece reaches just the squares that its table gives. A slide stops at the first occupied square, and only a jump passes over a piece.

### Choosing a square's sign
- A square shows an escape (`○`) exactly when the king can legally move there. Otherwise it shows a take or block (`□`) exactly when another piece can end a check by moving there.
- Any other square shows `×` if an attacking `?` reaches it, `+` if only known attackers do, and otherwise no threat.
- A square that the king could step to is never left without a sign, and its threats are those that the king would meet there.
- The king's own square shows a threat, as `!`, exactly when it's in check.

### Setting a puzzle
- The teacher's table solves the puzzle at par, and no table with fewer marks does, nor the empty one. Every puzzle has all three labels, and its par is the one that its lesson sets.
- No board has more of a known piece than a shogi set, two pawns of a side on one file, a pawn or a lance on its last rank, or a knight on its last two. No known piece gives check at the start.
- The teacher's table has only steps in puzzles 1 and 2, a slide and no jump in 3 and 4, and a jump from 5 on. From 8 on some board has two attacking `?`, and from 12 on some board has one on the king's side.

Par, and what's new in the lesson, are checked each time a puzzle is made, and one that fails is thrown away. What's proved is that no puzzle that breaks those two rules gets past the checks.

### Working on one puzzle
- A table counts as a solution exactly when it gives every board its label.
- The stars are the most that any of the player's tables has earned: one for a solution, and two for one at par before any hint or look at the teacher's table. No edit, undo or hint takes a star away.
- A hint makes one differing cell the same as the teacher's, and changes no other. It's refused exactly when the puzzle is solved at par.
- Looking at the teacher's table changes nothing until the puzzle has a star. After that it puts that table in place as one edit, neither adds a star nor takes one away, and isn't noted as a hint.
- After a look with one star, nothing that the player does earns the second. That still holds after a restart, if the look was saved.
- There's a best table exactly when there's a star, and it solves the puzzle. Only a solution with fewer marks replaces it, and any such solution does.

### Keeping progress
- A puzzle that's reopened from its saved work has the same marks, stars and best table, and remembers a hint.
- Updating one puzzle's saved work changes no other puzzle's, and updating one course changes no other course.
- The save format loses nothing: progress reads back just as it was written.
- The record opens with just the puzzles that have saved work and the open one, in number order, and with the open one selected. The selection is always among the rows in sight.
- The seeds that are gathered for `--list` are just those of the saved courses, lowest first.

These are about the progress that the running game holds. Getting it into the file safely is only tested. Of the file itself, one thing is proved: `--list` only reads it.

## What's only tested
The proofs stop short of the screen, the keyboard and the disk. The rest is tried on examples, when you run `stet test --scripts`.
- The screen is drawn correctly, and follows each edit. The tests read the page back from its characters. They compare the positions with the puzzle's, and the signs, verdicts and explanation with what a separate, plain model of shogi makes of the table that's drawn beside them.
- Each key does what it should. That includes undo, which cell a hint picks, that `a` leaves the cursor alone, and that a puzzle keeps its marks and stars while another is open. Long games are compared with a plain model after every key, also with keys typed ahead and a terminal that shrinks and grows.
- The known pieces' tables are those of shogi. The proofs take them as given.
- A lesson has no crowded boards, and no extra `?` before its time.
- A seed gives the same puzzles as it always has, and saved work goes back to the puzzle that it came from.
- The totals and the record's rows are right, and a puzzle with no mark, star or hint has no row unless it's open.
- A change is saved before it's shown, a damaged file is refused, one game at a time uses a file, and other contents put in its place are left alone. Play goes on when saving fails, and leaving keeps all the work or says that it couldn't. The tests run the whole program on a simulated disk, with kills, power cuts and failures.
- A course isn't saved until there's room to draw its puzzle, and a `--save` name that ends in a slash is refused.
- `--list` prints the right lines, and doesn't disturb a game that's open.
- A course of 1,000 puzzles starts and shows its record in under two seconds.
- Setting a puzzle finishes, though it retries until one is good.
- The game keeps up with a key that's held down.
- The options and the parting line work as described above, and the terminal is put back on leaving.

Indexes, arithmetic and each `require` are checked at run time wherever the compiler hasn't ruled out a fault.
