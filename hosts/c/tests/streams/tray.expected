Callouts: 1 at (25, 360) 2 at (-70, 355) 3 at (25, 230) 4 at (30, -75) 5 at (-70, 225) 6 at (-75, -70)
