#!/bin/sh
# Tries the built program, $PROGRAM, on what only a real disk has. It runs in an empty folder.
set -e

# Runs a survey that has to exit with the code in $1, and leaves its report in the file `out`.
# Descriptor 3 is for a download that this script has open, so the program doesn't get it.
survey() {
  expected=$1
  shift
  code=0
  timeout 20 "$PROGRAM" "$@" > out 3>&- || code=$?
  test "$code" = "$expected"
}

mkdir jobs
echo plan > jobs/plan.dwg
echo odd > "$(printf 'jobs/not utf-8 \377.dwg')"
mkfifo jobs/pipe.dwg
ln -s . jobs/loop
ln -s jobs link

# A pipe isn't opened, and only a link on the command line is followed.
survey 0 link
grep -q '^Surveyed 2 files of 1 kind' out

# A file that ends at a block isn't listed while a program still has it open for writing.
mkdir downloads
head -c 300001 /dev/urandom > downloads/whole.e57
exec 3> downloads/arriving.e57
head -c 65536 downloads/whole.e57 >&3
survey 2 downloads
grep -qxF "Not judged, since it's still being written: downloads/arriving.e57" out
test "$(tail -n 1 out)" = "The survey is incomplete: 1 couldn't be judged."
exec 3>&-
survey 1 downloads
grep -qF 'likely   downloads/arriving.e57' out

# The only scan of a job is a suspect if it's at a customary limit.
mkdir job
for n in 1 2 3 4 5; do printf "%%PDF%0${n}00d\n%%%%EOF\n" "$n" > "job/$n.pdf"; done
truncate -s 25M job/site.e57
survey 1 job
diff - out <<END
Upload limit: cut at 25 MiB
  suspect  job/site.e57  (26,214,400 bytes)

Surveyed 6 files of 2 kinds.
Likely truncated: 0. Suspect by size alone: 1.
END

# However large it is, a scan that nothing has touched is judged.
mkdir scans
echo small > scans/small.e57
truncate -s 5G scans/site.e57
survey 1 scans
grep -qxF '  suspect  scans/site.e57  (5,368,709,120 bytes)' out

# A survey that only met a running download doesn't pass for all clear.
rm job/site.e57
exec 3> job/cut.pdf
printf '%%PDF%065532d' 0 >&3
survey 2 job
exec 3>&-
diff - out <<END
Not judged, since it's still being written: job/cut.pdf
Surveyed 6 files of 1 kind.
None looks truncated.
The survey is incomplete: 1 couldn't be judged.
END

# A report that couldn't be written doesn't pass for a clean survey.
code=0
"$PROGRAM" jobs > /dev/full 2> err || code=$?
test "$code" = 2
grep -q '^ceiling: the report was lost' err

# A name that isn't UTF-8 can still be opened again, to compare it.
mv downloads/whole.e57 "$(printf 'downloads/whole\377.e57')"
survey 1 downloads
grep -qF "$(printf 'longer copy: downloads/whole\357\277\275.e57')" out

# With --deep, a download that was given its full length isn't judged until it's closed.
mkdir stick
printf '%09001d' 0 > stick/whole.e57
exec 3> stick/arriving.e57
printf '%04500d' 0 >&3
truncate -s 9001 stick/arriving.e57
survey 2 --deep stick
exec 3>&-
grep -qxF "Not judged, since it's still being written: stick/arriving.e57" out
survey 1 --deep stick
grep -qF 'fuller copy: stick/whole.e57  (9,001 bytes)' out
