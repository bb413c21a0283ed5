#!/bin/sh
# Builds the library for C, and runs each C caller. It runs in the package's folder.
set -e

# Takes a section of README.md and a language, and prints that block of code.
readme_block() {
  sed -n "/^## $1\$/,/^## /p" README.md | sed -n '/^```'"$2"'$/,/^```$/{/^```/!p;}'
}

# README.md's first program runs just as it's shown. Its commands build the library for the rest.
mkdir -p dist
readme_block 'Make a first join' c | diff - hosts/c/first_join.c
sh -ec "$(readme_block 'Make a first join' sh)" > dist/first_join.out
readme_block 'Make a first join' text | diff - dist/first_join.out

# A range or a `require` on what C passes in would abort the game, and the proofs wouldn't see it.
# So each export has to take any value of its C types, and the header names those that don't.
grep -q 'Table.new may stop' dist/c/jigsaw.h  # This checks that the header still has that list.
if grep 'in its entry point' dist/c/jigsaw.h; then exit 1; fi

# Takes a caller, the program to make, and any more flags.
build() {
  caller=$1 program=$2
  shift 2
  cc -O2 -Wall -Wextra -Werror "$@" -iquote dist/c "$caller" dist/c/jigsaw_rt.c dist/c/libjigsaw.a \
    -pthread -o "$program"
}

build hosts/c/tests/library_tests.c dist/library_tests
dist/library_tests

# The memory tests include README.md's `try_to_save`. Without spans, a heap asks for each small
# block by itself, so that a test can refuse it.
readme_block 'If memory runs out' c > dist/readme.c
for spans in -Ujigsaw_WITHOUT_SPANS -Djigsaw_WITHOUT_SPANS; do
  build hosts/c/tests/memory_tests.c dist/memory_tests -iquote dist $spans
  dist/memory_tests
done

build hosts/c/demo.c dist/demo
for stream in hosts/c/stream.txt hosts/c/tests/streams/*.txt; do
  name=$(basename "$stream" .txt)
  dist/demo < "$stream" > "dist/$name.out"
  diff "hosts/c/tests/streams/$name.expected" "dist/$name.out"
done

# A line may end in a carriage return too. The first that isn't an event stops the demo.
status=0
printf 'look\r\nwait -1\r\nlook\r\n' | dist/demo > dist/stopped.out 2> dist/stopped.err || status=$?
[ $status -eq 1 ]
head -n 1 hosts/c/tests/streams/stream.expected | diff - dist/stopped.out
echo "This isn't an event: wait -1" | diff - dist/stopped.err

# These two make links, which `stet test` refuses to find in the package's folder.
package=$PWD
scratch=$(mktemp -d)
trap 'rm -rf "$scratch"' EXIT
mkdir "$scratch/files" "$scratch/saves"
build hosts/c/tests/save_file_tests.c dist/save_file_tests -Wno-unused-function  # It only writes.
(cd "$scratch/files" && "$package/dist/save_file_tests")
(cd "$scratch/saves" && sh "$package/hosts/c/tests/saving.sh" "$package/dist/demo")

build hosts/c/tests/demo_tests.c dist/demo_tests
dist/demo_tests > /dev/null  # This hides the demo's replies to chat.

build hosts/c/tests/load.c dist/load
dist/load 100 100
dist/load 1000 1000  # This is the largest puzzle.
