# Once no suggestions are allowed, a repeat is still refused as a repeat.
ann: 1
chat 999 30000 0
ann: 1
bob: 1
