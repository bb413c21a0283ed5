// A table of jigsaw pieces for a streamed game. The game keeps the pictures, the mouse and the
// chat.

// A panic would end the game, so a release has to prove each index and sum.
must only panic explicitly

import ./src/puzzle
