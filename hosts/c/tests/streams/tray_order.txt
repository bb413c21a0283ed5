# With nothing suggested, nothing moves.
ann: 1 2
gather
wait 121
gather
look

# The pieces in the tray follow the suggested one, from left to right.
bob: 3
gather
look
