#!/bin/sh
# Tries the built program, $PROGRAM, on what only a real disk has. It runs in an empty folder.
set -e

mkdir jobs
echo plan > jobs/plan.dwg
echo odd > "$(printf 'jobs/not utf-8 \377.dwg')"
mkfifo jobs/pipe.dwg
ln -s . jobs/loop
ln -s jobs link

# A pipe isn't opened, and only a link on the command line is followed.
timeout 20 "$PROGRAM" link > out
grep -q '^Surveyed 2 files of 1 kind' out
