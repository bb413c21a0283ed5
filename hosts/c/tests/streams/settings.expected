Callouts: 1 at (125, 230) 2 at (130, -75) 3 at (25, 230) 4 at (30, -75)
Sorry, ann, no piece has that number.
Sorry, ann, you have too many suggestions open.
This setting is out of range: highest_callout
This setting is out of range: callout_rest_ms
This setting is out of range: callout_rest_ms
This setting is out of range: suggestions_per_viewer
Sorry, chat 1 2 3, no piece has that number.
