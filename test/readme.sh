#!/bin/sh
set -e

# The README's shortest-path search has to run as shown, and print what the README says.
package=$(pwd)
user=$(mktemp -d)
trap 'rm -rf "$user"' EXIT

# Prints the section's block of code that's in a given language.
block() {
  sed -n '/^## Changing a priority/,/^## How/p' "$package/README.md" |
    sed -n "/^\`\`\`$1\$/,/^\`\`\`\$/p" | sed '1d;$d'
}

cd "$user"
cp "$package/package.stet" .
mkdir src
block stet > src/main.stet
block text > expected
stet add "$package" local/blockqueue
stet run src/main.stet > printed
test -s expected
diff expected printed
