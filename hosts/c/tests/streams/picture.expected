Snap!
Callouts: 2 at (-70, 355) 1 at (125, 230) 5 at (-70, 225) 6 at (-75, -70)
