#!/bin/sh
# Runs the built program, $PROGRAM, on a hostile upload on a real disk. It starts in an empty folder.
set -eu
umask 022

mkdir -p up/docs store
echo secret > private
echo secret > payroll
echo spec > up/docs/spec.pdf
echo boom > up/setup.sh
chmod 4777 up/setup.sh
echo latin > "up/$(printf 'M\344\n.dwg')"
echo odd > up/.partial-tree-of-job
mkfifo up/pipe
python3 -c 'import socket; socket.socket(socket.AF_UNIX).bind("up/socket")'
truncate -s 100G up/sparse
ln payroll up/hard
ln -s ../private up/relative
ln -s "$PWD/private" up/absolute
ln -s docs/spec.pdf up/latest.pdf
ln -s pipe up/to-pipe
ln -s loop up/loop
ln -s .. up/docs/parent

expect_exit() {
  expected_code=$1
  shift
  code=0
  timeout 60 "$PROGRAM" "$@" > report 2> errors || code=$?
  if [ "$code" != "$expected_code" ]; then
    echo "$*: expected exit code $expected_code, but got $code: $(cat errors)"
    exit 1
  fi
}

expect_exit 1 up store job --require latest.pdf
diff - report <<'END'
accepted ".partial-tree-of-job"
repaired "M\xe4\x0a.dwg": renamed to "M__.dwg"
refused  "absolute": the link leads out of the upload
accepted "docs/"
refused  "docs/parent": a link would put this folder inside itself
accepted "docs/spec.pdf"
refused  "hard": it has a hard link that wasn't found in the upload
repaired "latest.pdf": a plain copy of "docs/spec.pdf"
refused  "loop": the link goes round in a loop, or through more than 40 links
refused  "pipe": it's a named pipe
refused  "relative": the link leads out of the upload
repaired "setup.sh": no longer setuid, executable, group-writable, world-writable
refused  "socket": it's a socket
refused  "sparse": it would go over the limit on bytes
refused  "to-pipe": the link leads to or through an entry that's refused

required "latest.pdf": survived

3 accepted, 3 repaired, 9 refused.
Used 60 of 10,000 entries, and read 25 of 1,073,741,824 bytes.
The upload is admitted without its refused entries.
END

expect_exit 3 up store refused --require pipe
expect_exit 2 up/pipe store piped
expect_exit 2 up store job
ln -s up linked
for spelling in linked linked/ linked/. linked/./ linked/./.; do
  expect_exit 2 $spelling store linked
done

find store -mindepth 1 -printf '%P %y %m\n' | LC_ALL=C sort > found
diff - found <<'END'
job d 755
job/.partial-tree-of-job f 644
job/M__.dwg f 644
job/docs d 755
job/docs/spec.pdf f 644
job/latest.pdf f 644
job/setup.sh f 644
END
cmp up/docs/spec.pdf store/job/latest.pdf
