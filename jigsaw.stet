// A table of jigsaw pieces for a streamed game. The game keeps the pictures, the mouse and the chat.
