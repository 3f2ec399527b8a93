#!/bin/sh
# Adds the package to a new program that asks for Stet's strictest checks, and proves that program.
# An importer proves the claims again and takes less for granted, so it can fail where the package's
# own `stet prove` passes. With an empty cache, this takes a minute or two.
set -eu

package=$(cd "$(dirname "$0")/.." && pwd)
work=$(mktemp -d)
trap 'rm -rf "$work"' EXIT

stet new "$work/caller" tool empty
cd "$work/caller"
stet add "$package" local/lineage

cat > src/main.stet <<'END'
must not panic

import local/lineage { Declaration, Hierarchy }

fn main() {
  themes = Hierarchy.of([Declaration { name: "base" }])
  Console.print("{themes.has("base")}")
}
END

stet prove
