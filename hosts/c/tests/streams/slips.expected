Pick a piece up first.
Pick a piece up first.
Put that piece down first.
Put that piece down first.
That's off the table.
Sorry, ann, that's the same piece twice.
