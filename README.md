# Invent the Missing Piece

A shogi puzzle for the terminal, in which you edit the movement table of an unknown piece.
