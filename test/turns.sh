#!/bin/sh
# Races real processes on one history, which half of them reach through a link.
set -eu

echo 'store {major:2d}{minor:2d}{patch:2d}' > targets
mkdir kept store
echo '0.1.0 store=100' > kept/history
ln -s ../kept/history store/history

for major in $(seq 20); do
  for file in kept/history store/history; do
    "$PROGRAM" record --only store "$major.0.0" -t targets "$file" >> stamps 2>> refusals &
  done
done
wait

test "$(sort -n stamps)" = "$(seq 10000 10000 200000)"
test "$(grep -c 'has already shipped' refusals)" = 20
test "$(head -n 1 kept/history)" = '0.1.0 store=100'
test "$(tail -n +2 kept/history | sort -n)" = "$(seq 20 | sed 's/.*/&.0.0 store=&0000/')"

# The link is still a link, and no lock or temporary file is left.
test -L store/history
test "$(ls -A kept) $(ls -A store)" = 'history history'
