# Piece 1 is still in the tray when its suggestion has expired, so it moves over for 2.
ann: 1
gather
wait 121
bob: 2
gather
look
