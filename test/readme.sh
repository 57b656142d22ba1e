#!/bin/sh
# Adds the package to a new project, runs each of README.md's examples there, and compares what it
# prints with the output that's shown after it.
set -eu
package=$PWD
scratch=$(mktemp -d)
trap 'rm -rf "$scratch"' EXIT

# Prints one of README.md's code blocks, given its language and its number among those.
block() {
  awk -v fence="\`\`\`$1" -v wanted="$2" '
    /^```/ { inside = $0 == fence && ++seen == wanted; next }
    inside
  ' "$package/README.md"
}

stet new "$scratch/user" tool empty
cd "$scratch/user"
stet add "$package" ui/indexrail

examples=$(grep -c '^```stet$' "$package/README.md")
for example in $(seq "$examples"); do
  block stet "$example" > src/main.stet
  stet run src/main.stet > "$scratch/printed"
  block text "$example" | diff - "$scratch/printed"
done
