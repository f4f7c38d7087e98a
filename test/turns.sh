#!/bin/sh
# Packs of one history take turns, as real processes, and save it as a plain save would.
set -eu
. "$(dirname "$0")/helpers.sh"

# Eight jobs each add a build, and start again whenever they're refused.
add_build() {
  for _ in 1 2 3 4 5 6 7 8; do
    if [ -e shared ]; then "$PROGRAM" unpack shared; else echo 'test a'; fi > "log$1"
    echo "build $1 P" >> "log$1"
    run "$PROGRAM" pack "log$1" -o shared > /dev/null 2>> err
    if [ "$code" != 4 ]; then break; fi
  done
  echo "$code" >> codes
}

for job in 1 2 3 4 5 6 7 8; do add_build "$job" & done
wait

# In the end all eight exit with 0, and every build is there.
test "$(grep -cx 0 codes)" = 8
test "$("$PROGRAM" unpack shared | sed 1d | sort)" = "$(seq 8 | sed 's/.*/build & P/')"

# A pack that's stuck holds up another of the same history until it's killed, but no other pack.
make_many
start_stuck_pack history
"$PROGRAM" pack log1 -o history > /dev/null 3<&- &
waiting=$!
expect_exit 0 "$PROGRAM" pack log1 -o beside
sleep 0.5
test ! -e history
kill -9 "$stuck"
expect_exit 0 wait "$waiting"
wait
exec 3<&-
"$PROGRAM" unpack history | cmp - log1

# No draft is left by a pack that was killed or refused.
expect_exit 4 "$PROGRAM" pack many -o history
test "$(ls -A)" = "$(ls)"

# A new file follows the umask, an old one keeps its mode, and a link stays a link.
mkdir folder
ln -s folder/new link
(umask 027 && expect_exit 0 "$PROGRAM" pack log1 -o link)
(umask 077 && expect_exit 0 "$PROGRAM" pack log1 -o link)
test -L link
test "$(stat -c %a folder/new)" = 640

# However the path is spelled, it doesn't lead past the check.
mkfifo pipe
ln -s history/ slash
ln -s history/. dot
ln -s missing/../history detour
for path in history/ history/. missing/../history slash dot detour folder pipe /dev/full; do
  expect_exit 3 "$PROGRAM" pack log1 -o "$path"
  expect_exit 3 "$PROGRAM" pack many -o "$path"
done
cmp history beside
expect_exit 0 "$PROGRAM" pack log1 -o /dev/null
