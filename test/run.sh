#!/bin/sh
# Runs the built program, $PROGRAM, on a real pipe and disk. It starts in an empty folder.
set -eu

# A time zone in which it's between 07:00 and 08:00 now.
hour=$(date -u +%H)
export TZ="FARM$((${hour#0} - 7))"

cat > map <<MAP
dark 20:00
rider Ana
pasture Norte water 10
pasture Sur water 10
pasture Tajamar water 10
lane Calle 10
gate A Norte Calle
gate B Sur Calle
gate C Tajamar Calle
herd Novillos 120 Norte Sur
herd Vacas 200 Sur Norte
MAP

wait_for() {
  tries=0
  until grep -qF -- "$1" out; do
    tries=$((tries + 1))
    [ $tries -lt 300 ] || { echo "expected '$1', but got: $(cat out)"; exit 1; }
    sleep 0.1
  done
}

"$PROGRAM" plan map > out
wait_for 'Norte [A] Calle [C] Tajamar'

mkfifo radio
"$PROGRAM" run map day < radio > out &
running=$!
exec 3> radio
wait_for 'move 1: take Novillos'
echo '1 Novillos Tajamar 118' >&3
wait_for 'move 2: take Vacas'
kill -9 $running
wait $running 2> /dev/null || true

code=0
printf '2 Vacas Norte 200\n3 Novillos Sur 118\n' | "$PROGRAM" run map day > out || code=$?
[ $code = 1 ]
wait_for 'move 2: where is Vacas'
wait_for 'Novillos   118  Sur, its destination'

"$PROGRAM" report day > out || true
wait_for 'Move 1, Novillos from Norte to Tajamar with Ana: 118 head, 2 short of 120.'

"$PROGRAM" confirm day 1 Novillos Tajamar 120 > out || true
wait_for 'Move 3, Novillos from Tajamar to Sur with Ana: 118 head, 2 short of 120.'
