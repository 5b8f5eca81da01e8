#!/bin/sh
# Tries each command of the built program, $PROGRAM, on a real disk.
set -eu

# Runs a command on the store, and compares all that it prints.
expect() {
  expected=$1
  shift
  actual=$("$PROGRAM" park "$@")
  [ "$actual" = "$expected" ] || { echo "$*: expected '$expected', but got '$actual'"; exit 1; }
}

expect '' init
expect '' add 1 tree 10,20.5
expect '' add 2 bench -3,4
expect '' add 3 trail 0,0 100,0 100,100
expect '1 tree 10,20.5' area 1,1 99,99
expect '2 bench -3,4' show 2
expect '' move 2 50,-1
expect '' remove 1
expect '2 bench 50,-1
3 trail 0,0 100,0 100,100' list
expect '5.00 2 bench 50,-1' nearest 47,-5 --kind bench
expect 'ok: 2 assets, 3 pages (0 free), R-tree height 1' check

# A value's bytes are kept exactly, and have to be UTF-8. This one is U+10FEFF, which is also how
# the runtime escapes the byte 0xFF in an argument.
odd=$(printf '\364\217\273\277')
expect '' set 2 "odd=$odd" 'name= "A" \'
expect '2 bench 50,-1 name=" \"A\" \\" odd="'"$odd"'"' list --where "odd=$odd"
status=0
"$PROGRAM" park set 2 "odd=$(printf '\377')" 2>/dev/null || status=$?
[ "$status" = 2 ] || { echo "a value that isn't UTF-8 exited with $status"; exit 1; }

# A listing can be loaded into another store, and can feed a batch on its own store.
"$PROGRAM" copy init
"$PROGRAM" park list | sed 's/^/add /' | "$PROGRAM" copy apply
expect "$("$PROGRAM" copy list)" list
"$PROGRAM" park list | awk '{ print "remove", $1 }' | "$PROGRAM" park apply
expect '' list
