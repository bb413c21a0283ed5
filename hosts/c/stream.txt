# A short stream, for demo.c.
look
ann: hello from the night shift
dee: +3
ann: 3 4
bob: 4 3
cy: 42
cy: 1

# She starts with 3, and tries 4 beside it. That doesn't fit until it's the same way up.
press 25 230
turn 1
move 30 25
release
press 30 -75
move 94 28
release
press 94 28
turn 2
release
bob: 3 4

# Only cy's piece is still suggested, so only that comes to the tray. It keeps its number.
gather
look

# By the time that she gets to it, cy's suggestion has expired.
wait 121
press -75 360
turn 1
move 88 80
release

# One number is enough to suggest adding a piece to the picture.
bob: 2
press 130 -75
move 30 75
release

# She joins the last two off to the side, and then carries them over together.
ann: 6 5
cy: 5
press -75 -70
turn -1
move 300 25
release
press -70 225
move 295 78
release
press 300 75
move 152 72
release
look
