# Invent the Missing Piece

A shogi puzzle for the terminal. One piece, `?`, has lost its identity. Mark its steps, slides and jumps in a table until every board comes out as the teacher labeled it: safe, check or checkmate. Any table that fits is accepted, and the aim is to use few marks.

     HOW ? MOVES  ☆☆     ▸ 1 CHECKMATE        2 SAFE             3 CHECK
         forward            5  4  3  2  1      5  4  3  2  1      5  4  3  2  1
      ·  ·  ·  ·  ·         ·  ·  ·  ·  ·  a   ·  ·  ·  ·  ·  a   ·  +  ·  ·  ·  a
      ·  · [·] ·  ·         ·  ·  ·  ·  ·  b   +  +  +  ·  ·  b   + ▲R  +  +  +  b
      ·  ·  ?  ·  ·         ·  ·  ·  ·  ·  c   + ▲G+ +  ·  ·  c   ·  +  ·  ○ ▽K  c
      ·  ·  ·  ·  ·         ·  +  + ▲?+▽P  d  ▲?+▲G+ +  ·  ·  d   ·  +  ·  + ▲?+ d
      ·  ·  ·  ·  ·         ·  + ▲G  + ▽K  e  ▽K  +  ·  ·  ·  e   ·  +  ·  + ▲G  e
     0 marks, par 2        ✗ now safe         ✓ safe             ✗ now safe

The puzzles never run out. They start with steps, add slides at puzzle 3 and jumps at 5, bring a second `?` at 8, and from 12 on may give the king's side one too.

## Running it
It needs a UTF-8 terminal of at least 80×24.

    stet build
    tmp/main                        # a new course of puzzles
    tmp/main --seed 1 --puzzle 5    # the same course each time, from its fifth puzzle

| Key | What it does |
|-|-|
| arrows, `h` `j` `k` `l` | Move the cursor in the table |
| space, Enter | Change the mark: a step and then a slide next to the piece, or a jump farther out |
| `x`, `c`, `u` | Erase a mark, clear the table, undo |
| Tab, `1` to `6` | Have a board explained |
| `t` | Take a hint |
| `n`, `p` | Next and previous puzzle |
| `?` | Show the rules, and how the known pieces move |
| `q` | Quit |

## What's proved
- Every puzzle is solved by the table that it was made from, and by no table with fewer marks than par.
- A table counts as a solution exactly when it gives every board its label.
- A board is judged safe exactly when the king isn't attacked, and checkmate exactly when it's attacked and no move of the king's side ends that.
- A piece reaches just the squares that its table gives. A slide stops at the first occupied square, and only a jump passes over a piece.
- A square is given the escape sign exactly when the king can legally move there. In a check, every other square where a reply ends is given the sign for a capture or a block.

## What's only tested
- That the known pieces' tables are those of shogi. The tests compare verdicts with a separate, plain model of the game.
- That generating a puzzle finishes. It retries until one is good, which typically takes under a tenth of a second.
- The threat signs, the keys, hints, undo and stars, and all drawing, including that the screen follows each edit.

Indexes and arithmetic are checked at run time wherever the compiler hasn't ruled out a fault.
