# She joins 3 and 4. Ann then pairs 3 with 2, and gathering brings 2 but leaves the picture.
press 25 230
turn 1
move 30 25
release
press 30 -75
turn 2
move 94 28
release
ann: 3 2
gather
look

# These print nothing, since the picture is still under the pointer.
press 30 25
release
