#!/bin/sh
# Builds a user's program on each side of the limit that README.md gives for a constant rail.
set -eu
mkdir -p tmp
program=tmp/constant_limit.stet
trap 'rm -f $program' EXIT

# Prints the program's answer for that many sections, or why it doesn't build.
touch_rail() {
  cat > $program <<END
import indexrail { Section, lay_out }

const sections = List.filled($1, Section("major", 10, 5))
$2
fn main() {
  $3
  Console.print("item {rail.item_at(599)}")
}
END
  stet run $program 2>&1 || true
}

expect() {
  case $2 in
    *"$1"*) ;;
    *) printf 'expected "%s", but got:\n%s\n' "$1" "$2"; exit 1 ;;
  esac
}

rail='rail = lay_out(sections, 600) else panic("there are items")'
expect "item 99999" "$(touch_rail 20000 "const $rail" "")"
expect "const-owns: A constant can't hold a Frozen" "$(touch_rail 20001 "const $rail" "")"

# What README.md says to do instead.
expect "item 100004" "$(touch_rail 20001 "" "$rail")"
