#!/bin/sh
# Adds the package to a new project, runs each of README.md's examples there, and compares what it
# prints with the output that's shown after it. Then it adds options to them as the page says to.
set -eu
package=$PWD
scratch=$(mktemp -d)
trap 'rm -rf "$scratch"' EXIT

# Prints one of README.md's code blocks, given its language and its number among those.
block() {
  awk -v fence="\`\`\`$1" -v wanted="$2" '
    /^```/ { inside = $0 == fence && ++seen == wanted; next }
    inside
  ' "$package/README.md"
}

stet new "$scratch/user" tool empty
cd "$scratch/user"
stet add "$package" ui/indexrail

examples=$(grep -c '^```stet$' "$package/README.md")
for example in $(seq "$examples"); do
  block stet "$example" > src/main.stet
  stet run src/main.stet > "$scratch/printed"
  block text "$example" | diff - "$scratch/printed"
done

# Prints the page's inline code that matches a pattern, from the lines that it's given.
inline_code() {
  awk -F '`' -v pattern="$1" '{ for (i = 2; i < NF; i += 2) if ($i ~ pattern) print $i }'
}

# Prints an example as a reader would change it, given a call with an option that the page shows.
# The call replaces the same one without the option. Any import in its paragraph replaces the old.
with_option() {
  plain=$(echo "$1" | sed 's/, [A-Za-z]* {.*}//')
  import=$(grep -F "\`$1\`" "$package/README.md" | inline_code '^import ')
  for example in $(seq "$examples"); do
    if block stet "$example" | grep -qF "$plain"; then
      block stet "$example" | sed -e "s|$plain|$1|" -e "s|^import .*|${import:-&}|"
      return
    fi
  done

  echo "README.md shows \`$1\`, but no example has \`$plain\` to change" >&2
  return 1
}

# Every option that the page shows has to build and run, wherever it's shown.
inline_code '(^|[ (])[A-Z][A-Za-z]* [{]' < "$package/README.md" > "$scratch/options"
broken=0
while read -r call <&3; do
  with_option "$call" > src/main.stet && stet run src/main.stet > /dev/null || broken=1
done 3< "$scratch/options"
[ -s "$scratch/options" ]
[ "$broken" = 0 ]

expect_last_line() {
  stet run src/main.stet > "$scratch/printed"
  tail -n 1 "$scratch/printed" > "$scratch/last"
  echo "$1" | diff - "$scratch/last"
}

with_option "$(inline_code 'snap_level: 2' < "$package/README.md")" > "$scratch/snapping"
awk '/^}$/ { print "  Console.print(\"a touch leads to {rail.item_at(100)}\")" } 1' \
  "$scratch/snapping" > src/main.stet
expect_last_line "a touch leads to 43"

with_option "$(inline_code 'section_reach: 120' < "$package/README.md")" > "$scratch/zone"
moves='{drag.move_to(17, 100)}, {drag.move_to(29, 100)}, {drag.move_to(41, 100)}'
sed "s/{drag.move_to(55, 0)}/$moves/" "$scratch/zone" > src/main.stet
expect_last_line "scroll to item 60, 65, 73"
