# Streamed Jigsaw Table

A library for a C game: a table of jigsaw pieces that snap into clusters, with callouts that let a
stream's viewers suggest joins.
