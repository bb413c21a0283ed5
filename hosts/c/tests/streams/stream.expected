Callouts: 1 at (125, 230) 2 at (130, -75) 3 at (25, 230) 4 at (30, -75) 5 at (-70, 225) 6 at (-75, -70)
Sorry, cy, no piece has that number.
Snap! ann called it.
Sorry, bob, that's joined already.
Callouts: 1 at (-75, 360) 2 at (130, -75) 5 at (-70, 225) 6 at (-75, -70)
Snap!
Snap! bob called it.
Snap! ann called it.
Snap!
The puzzle is finished.
Callouts: none
