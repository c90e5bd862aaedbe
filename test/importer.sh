#!/bin/sh
# Checks what a program that imports the package can do to itself.
set -eu

mkdir -p tmp
folder=$(mktemp -d tmp/importer.XXXXXX)
trap 'rm -rf "$folder"' EXIT

# Runs a program that makes this call on a park with an obstacle outside it.
run_with() {
  cat > "$folder/main.stet" <<END
import footworn { Cell, Park, grow }

fn main() {
  park = Park { width: 3, height: 3, obstacles: [Cell(5, 5)], destinations: [], trips: [] }
  _ = $1
  _ = grow(park) catch problem {
    Console.print("{problem}")
    return
  }
}
END
  stet run "$folder/main.stet" > "$folder/output" 2>&1
}

fail() {
  echo "$1"
  cat "$folder/output"
  exit 1
}

# footworn.stet is proved to panic only explicitly, as long as its callers meet each `require`. So
# those are the only ways for an importer to go wrong, and README.md has to give every one.
stet doc footworn.stet > "$folder/interface"
sed -n 's/^pub fn \([A-Za-z0-9_.]*\).* require .*/\1/p' "$folder/interface" > "$folder/output"
if [ "$(sort "$folder/output" | tr '\n' ' ')" != "Grid.at Grid.set " ]; then
  fail "only Grid.at and Grid.set may have a require, but these calls do:"
fi

run_with 'park.width' || fail "an importer doesn't run"
grep -q 'the obstacle at (5, 5) is outside the park' "$folder/output" || fail "grow took the park"

if run_with 'park.blocked_cells()' || ! grep -q 'error: .*blocked_cells' "$folder/output"; then
  fail "an importer can call blocked_cells"
fi
