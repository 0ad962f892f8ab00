#!/bin/sh
# Adds the library to a new project, as a ride service would, and runs the README's example there.
set -eu

library=$PWD
scratch=$(mktemp -d)
trap 'rm -rf "$scratch"' EXIT
cd "$scratch"

stet new service tool empty
cd service
stet add "$library" local/airport
sed -n '/^```stet$/,/^```$/p' "$library/README.md" | grep -v '^```' > src/example.tests
grep -q '^test ' src/example.tests
stet test src/example.tests
