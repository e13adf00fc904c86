#!/bin/sh
set -e

# Each of the README's examples has to run as shown, and print what the README says.
package=$(pwd)
user=$(mktemp -d)
trap 'rm -rf "$user"' EXIT

# Prints the nth block of code that's in a given language.
block() {
  awk -v start="\`\`\`$1" -v n="$2" '
    $0 == "```" { is_inside = 0 }
    is_inside
    $0 == start { is_inside = ++seen == n }
  ' "$package/README.md"
}

cd "$user"
cp "$package/package.stet" .
mkdir src
stet add "$package" local/blockqueue
examples=$(grep -c '^```stet$' "$package/README.md")
for n in $(seq "$examples"); do
  block stet "$n" > src/main.stet
  block text "$n" > expected
  stet run src/main.stet > printed
  test -s expected
  diff expected printed
done
