# Her hand is empty.
release
turn 1

# Now it's full.
press 25 230
press 125 230
gather
move 1000000001 0

# Chat makes slips too.
ann: 2 2
