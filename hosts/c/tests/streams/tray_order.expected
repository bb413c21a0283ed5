Callouts: 2 at (20, 355) 1 at (-75, 360) 3 at (25, 230) 4 at (30, -75) 5 at (-70, 225) 6 at (-75, -70)
Callouts: 2 at (110, 355) 1 at (15, 360) 3 at (-75, 360) 4 at (30, -75) 5 at (-70, 225) 6 at (-75, -70)
