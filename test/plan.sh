#!/bin/sh
# Makes a large planned book with the built program, $PROGRAM. It runs in an empty folder.
set -eu

cat > plan.txt <<END
title A year of rosettes
chapter Short
best 100 60 13
chapter Long
best 100 60 16
best 100 90 16
best 100 120 16
draw 120 RRRRRRRRRRRRRRRRRRRRRRRL The longest list
END

"$PROGRAM" plan plan.txt --min-width 1 > listing 2> progress
test "$(wc -l < listing)" -eq 401
test "$(cut -d ' ' -f 4,5 listing | sort -u | wc -l)" -eq 401

# The cover and 403 lines of contents take 15 pages.
test "$(cut -d ' ' -f 2 listing)" = "$(seq 16 416)"
test "$(grep -c '</svg>' book/book.html)" -eq 416
test "$(ls -A book)" = book.html

# A link in the book's place doesn't get another file replaced.
mkdir linked
echo mine > linked/notes.txt
ln -s notes.txt linked/book.html
printf 'title One\nchapter A\ndraw 90 L\n' > plan.txt
code=0
"$PROGRAM" plan plan.txt --out linked 2> error || code=$?
test "$code" -eq 3
test "$(cat linked/notes.txt)" = mine

# A run that fails makes no folder.
echo 'draw 90 LR' >> plan.txt
code=0
"$PROGRAM" plan plan.txt --out new 2> error || code=$?
test "$code" -eq 1
test ! -e new
