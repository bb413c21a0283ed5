# She changes the chat's settings in the middle of the puzzle.
chat 4 30000 1
look
ann: 5
ann: 1
ann: 2
chat 0 1 1
bob: 4

# These are past the ends of their ranges, and the last is just inside them.
chat 4 -1 -1
chat 4 9223372036854775808 1
chat 4 0 99999999999999999999
chat 1000000 9223372036854775807 9223372036854775807
ann: 5

# This is a viewer.
chat 1 2 3: 7
