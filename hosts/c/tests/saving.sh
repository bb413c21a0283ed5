#!/bin/sh
# Tries the demo's `save` and `resume` over several runs. test/hosts.sh runs this, with the demo's
# path, in an empty folder.
set -e
demo=$1

# Takes what a run has to print, and then its lines.
run() {
  expected=$1
  shift
  printed=$(printf '%s\n' "$@" | "$demo")
  [ "$printed" = "$expected" ] && return
  printf 'Given: %s\nExpected:\n%s\nPrinted:\n%s\n' "$*" "$expected" "$printed" >&2
  exit 1
}

# Takes the same, and then joins piece 4 to where the first run left piece 3.
run_and_join() { run "$@" 'press 30 -75' 'turn 2' 'move 94 28' release; }

run '' 'ann: 3 4' 'bob: 4 3' 'press 25 230' 'turn 1' 'move 30 25' release 'wait 100' 'save night1'
run_and_join "Sorry, ann, you've said that already.
Snap! ann called it." 'cy: 1' 'resume night1' 'ann: 4 3' 'wait 20'
run_and_join "Sorry, ann, you've said that already.
Snap!" 'cy: 1' 'resume night1' 'ann: 4 3' 'wait 21'

# The break doesn't count, wherever the new clock stands.
run_and_join 'Snap! ann called it.' 'wait 5000' 'resume night1' 'wait 20'

new_table=$(echo look | "$demo")
[ "$(echo "$new_table" | grep -o ' at ' | wc -l)" -eq 6 ]
run "Couldn't resume nowhere: No such file or directory.
$new_table" 'resume nowhere' look

# After a failure, it plays on with the table and the names that it had.
echo 'hello, chat' > hello
sed 's/ann/amn/' night1 > renamed
mkdir folder
run_and_join "Couldn't resume hello: It isn't a save.
Couldn't resume renamed: The save is damaged.
Couldn't resume folder: It isn't an ordinary file.
Couldn't save folder: It isn't an ordinary file.
Couldn't save nowhere/night2: No such file or directory.
Snap! ann called it." 'resume night1' 'resume hello' 'resume renamed' 'resume folder' \
  'save folder' 'save nowhere/night2'

# A save that can't be written leaves the earlier one whole, and no draft behind.
cp night1 before
(ulimit -f 0; run "Couldn't save night1: File too large.
$new_table" 'save night1' look)
cmp before night1
[ "$(echo night1*)" = night1 ]

# A save replaces an earlier one. A file's name may have a space or a colon, but a line with a colon
# and then a space is chat.
run '' 'save night1' 'save at 20:30' 'save me: hello'
run "$new_table" 'press 25 230' 'move 30 25' 'resume night1' look
run "$new_table" 'press 25 230' 'move 30 25' 'resume at 20:30' look
run 'Sorry, save me, no piece has that number.' 'save me: 42'
[ "$(echo me*)" = 'me*' ]

# A save has the settings that `chat` gave.
run '' 'chat 1 30000 3' 'save few'
run 'Callouts: 1 at (125, 230)' 'resume few' look

# An earlier demo wrote night.save from these lines. Games have kept such files, so never change it.
run '' 'bob: 1' 'ann: 3 4' 'chat 2 30000 3' 'press 25 230' 'turn 1' 'move 30 25' release \
  'save today'
cp "$(dirname "$0")/night.save" earlier
cmp earlier today
run 'Snap! ann called it.
Callouts: 1 at (125, 230) 2 at (130, -75)' \
  'resume earlier' 'press 30 -75' 'turn 2' 'move 94 28' release look

# Takes files, and prints their modes on one line.
modes() { echo $(stat -c %a "$@"); }

# A file that isn't a save is never replaced.
echo 'hello, chat' > notes.txt
ln -s notes.txt shortcut
run "Couldn't save notes.txt: It isn't a save.
Couldn't save shortcut: It isn't a save.
$new_table" 'save notes.txt' 'save shortcut' look
echo 'hello, chat' | cmp - notes.txt
[ "$(readlink shortcut)" = notes.txt ]

# A save, a damaged save and an empty file are replaced, and keep their modes.
run '' 'save night'
head -c 40 night > cut
: > blank
chmod 664 night
chmod 640 cut
chmod 644 blank
run '' 'save night' 'save cut' 'save blank' 'save fresh'
run '' 'resume night' 'resume cut' 'resume blank' 'resume fresh'
[ "$(modes night cut blank fresh)" = '664 640 644 600' ]

# A save goes through a chain of links, to the file at its end.
mkdir kept
run '' 'save kept/night'
chmod 664 kept/night
ln -s night kept/latest
ln -s kept/latest current
run 'Snap!' 'resume current' 'press 25 230' 'turn 1' 'move 30 25' release \
  'press 30 -75' 'turn 2' 'move 94 28' release 'save current'
run 'Callouts: 1 at (125, 230) 2 at (130, -75) 5 at (-70, 225) 6 at (-75, -70)' \
  'resume kept/night' look
[ "$(readlink current) $(readlink kept/latest) $(modes kept/night)" = 'kept/latest night 664' ]

# Prints each file's name, inode and mode, and where each link leads.
list_files() { stat -c '%N %i %a' * kept/*; }

# If a link leads nowhere, or the save can't be written, every file stays as it was.
ln -s kept/none gone
ln -s circle circle
cp kept/night before
files=$(list_files)
run "Couldn't save gone: No such file or directory.
Couldn't save circle: Too many levels of symbolic links." 'save gone' 'save circle'
[ "$(list_files)" = "$files" ]
(ulimit -f 0; run "Couldn't save current: File too large." 'save current')
cmp before kept/night
[ "$(list_files)" = "$files" ]
