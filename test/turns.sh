#!/bin/sh
# Packs of one history take turns, as real processes, and save it as a plain save would.
set -eu

# Prints the exit code of a pack.
pack() { "$PROGRAM" pack "$@" > /dev/null 2>> err && echo 0 || echo $?; }

# Eight jobs each add a build, and start again whenever they're refused.
add_build() {
  for _ in 1 2 3 4 5 6 7 8; do
    if [ -e shared ]; then "$PROGRAM" unpack shared; else echo 'test a'; fi > "log$1"
    echo "build $1 P" >> "log$1"
    code=$(pack "log$1" -o shared)
    if [ "$code" != 4 ]; then break; fi
  done
  echo "$code" > "code$1"
}

for job in 1 2 3 4 5 6 7 8; do add_build "$job" & done
wait
test "$(cat code? | tr -d '\n')" = 00000000
test "$("$PROGRAM" unpack shared | sed 1d | sort)" = "$(seq 8 | sed 's/.*/build & P/')"

# This pack stops during its turn, since its report doesn't fit in the pipe.
seq 200000 | sed 's/^/test t/' > many
mkfifo report
"$PROGRAM" pack many -o history --top 200000 > report &
stuck=$!
exec 3< report
read -r _ <&3

# That holds up a pack of the same history until it's killed, but no other pack.
pack log1 -o history > code 3<&- &
test "$(pack log1 -o beside)" = 0
sleep 0.5
test ! -e history
kill -9 "$stuck"
wait
exec 3<&-
test "$(cat code)" = 0
"$PROGRAM" unpack history | cmp - log1

# No draft is left by a pack that was killed or refused.
test "$(pack many -o history)" = 4
test "$(ls -A)" = "$(ls)"

# A new file follows the umask, an old one keeps its mode, and a link stays a link.
mkdir folder
ln -s folder/new link
test "$(umask 027 && pack log1 -o link)" = 0
test "$(umask 077 && pack log1 -o link)" = 0
test -L link
test "$(stat -c %a folder/new)" = 640

# However the path is spelled, it doesn't lead past the check.
ln -s history/ slash
ln -s history/. dot
ln -s missing/../history detour
for out in history/ history/. missing/../history slash dot detour folder report /dev/full; do
  test "$(pack log1 -o "$out")" = 3
  test "$(pack many -o "$out")" = 3
done
cmp history beside
test "$(pack log1 -o /dev/null)" = 0
