Sorry, ann, you've said that already.
Sorry, bob, you have too many suggestions open.
