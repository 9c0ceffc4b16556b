#!/bin/sh
# Runs the built program, $PROGRAM, on what only a real disk shows. It starts in an empty folder.
set -eu

expect_line() {
  grep -qxF -- "$1" out || { echo "expected the line '$1' in:"; cat out; exit 1; }
}

gbk_name=$(printf '\265\265\260\270')
mkdir -p store/2026 store/empty outside
seq 1 2000 > "store/$gbk_name"
cp "store/$gbk_name" "store/2026/副本"
cp "store/$gbk_name" outside/copy
touch -t 202501010000 "store/$gbk_name"

# None of these holds another copy, and reading the pipe would hang.
ln "store/2026/副本" store/2026/硬链接
ln -s ../outside store/link
mkfifo store/pipe

"$PROGRAM" store > out
expect_line '    8,893          0          -  \xb5\xb5\xb0\xb8'
expect_line '    8,893      8,893      8,893  2026/副本 <- \xb5\xb5\xb0\xb8'
expect_line '   17,786      8,893      8,893   50.0%  .'
expect_line '    8,893      8,893          0  100.0%  2026'
expect_line '        0          0          0    0.0%  empty'

# The store itself may be named by a link, and a small store needs little of a large allowance.
ln -s store shortcut
"$PROGRAM" --memory 4T shortcut/ > again
diff out again

"$PROGRAM" store/empty > out
expect_line 'Files: 0. Storing repeats once would save at least 0 of 0 bytes (0.0%).'

if [ -e /dev/full ]; then
  code=0
  "$PROGRAM" store > /dev/full 2> err || code=$?
  [ "$code" = 3 ] || { echo "lost output gave exit code $code: $(cat err)"; exit 1; }
fi
