#!/bin/sh
# Adds the package to a new project, and proves and runs the README's example there. An importer
# proves what the package's functions require of each other, by stricter rules than the package's
# own proof has, so a proof that passes here in the package can still stop a user's release.
set -eu

package=$(pwd)
project=$(mktemp -d)
trap 'rm -rf "$project"' EXIT
stet new "$project" tool empty
cd "$project"
stet add "$package" local/wholefs
rm -f src/*.tests
sed -n '/^```stet$/,/^```$/p' "$package/README.md" | grep -v '^```' > src/main.stet
stet prove --time-limit none
sed -n '/^```text$/,/^```$/p' "$package/README.md" | grep -v '^```' > expected.txt
stet run > actual.txt
diff expected.txt actual.txt
[ "$(grep -c 'large: true' actual.txt)" = 2 ]
