#!/bin/sh
# Runs the built program, $PROGRAM, over histories far longer than a real product's.
set -eu

echo 'store {major:2d}{minor:2d}{patch:2d}{stage:1d}{number:2d} dev=0 beta=1 final=9' > targets

# In each of 100,000 versions, dev is ranked below beta but sorts after it. The newest come first.
awk 'BEGIN {
  for (n = 99999; n >= 0; n--) {
    core = int(n / 10000) "." int(n / 100) % 100 "." n % 100
    print core; print core "-dev.1"; print core "-beta.1"
  }
}' > history

code=0
"$PROGRAM" audit history -t targets > out || code=$?
test "$code" = 1
test "$(head -n 1 out)" = 'store: 300,000 releases, 0 collisions, 100,000 reversed pairs, 0 refused'
test "$("$PROGRAM" approve 10.0.0 - -t targets < history)" = store=100000900

# With no patch field, every two of these 1,000 releases collide.
echo 'store {major:2d}{minor:2d}' > targets
awk 'BEGIN { for (n = 0; n < 1000; n++) print "1.0." n }' > history
test "$("$PROGRAM" audit history -t targets | grep -c 'collision:')" = 499500

# These take under a second, and minutes if every pair of them is compared.
awk 'BEGIN { for (n = 0; n < 500000; n++) print "1.0.0+" n }' > history
timeout 20 "$PROGRAM" audit history -t targets > out
test "$(head -n 1 out)" = 'store: 1 release, 0 collisions, 0 reversed pairs, 0 refused'

# A fault is found once, however many lines its releases are on.
awk 'BEGIN { for (n = 0; n < 150000; n++) print "1.0.0+" n "\n1.0.1+" n "\n1.0.1-rc+" n }' > history
timeout 20 "$PROGRAM" audit history -t targets > out || test $? = 1
test "$(head -n 1 out)" = 'store: 3 releases, 1 collision, 0 reversed pairs, 1 refused'

# Nor are the refused releases compared with each other.
awk 'BEGIN { for (n = 0; n < 400000; n++) print "1.0." n "-rc" }' > history
timeout 20 "$PROGRAM" audit history -t targets > out || test $? = 1
test "$(head -n 1 out)" = 'store: 400,000 releases, 0 collisions, 0 reversed pairs, 400,000 refused'

# Nor are the releases that share a stamp, when it's decoded.
awk 'BEGIN { for (n = 0; n < 1000000; n++) print "1.0." n % 500000 "+" n }' > history
timeout 20 "$PROGRAM" decode store 100 -t targets --history history > out
head -n 500000 history | cmp - out

# A million lines are frozen in seconds, and a release can then be recorded after them.
echo 'store {major:3d}{minor:2d}{patch:2d}' > targets
awk 'BEGIN { for (n = 0; n < 1000000; n++) print int(n / 10000) "." int(n / 100) % 100 "." n % 100 }' \
  > history
awk '{ print $0 " store=" NR - 1 } END { print "100.0.0 store=1000000" }' history > expected
timeout 20 "$PROGRAM" freeze - -t targets < history > out
timeout 20 "$PROGRAM" freeze history -t targets
cmp history out
test "$(timeout 20 "$PROGRAM" record 100.0.0 history -t targets)" = store=1000000
cmp history expected

# They're marked as unshipped for a new target just as quickly.
echo 'ios {major:3d}.{minor:2d}' >> targets
timeout 20 "$PROGRAM" freeze history -t targets --only ios --unshipped
sed 's/$/ ios=-/' expected | cmp - history
