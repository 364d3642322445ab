#!/bin/sh
# Releases programs that add this package, as its users do. Each takes about a minute.
#
# A user's release proves the package's claims again, without proofs/found, and the prover's search
# goes differently there. So a proof that only just passes in this folder can stop a user shipping.
set -eu

package=$(cd "$(dirname "$0")/.." && pwd)
work=$(mktemp -d)
trap 'rm -rf "$work"' EXIT

# Adds the package to a new project as $1, releases the program in the file $2, and runs it.
release() {
  echo "Releasing $(basename "$2") with the package as $1"
  rm -rf "$work/caller"
  stet new "$work/caller" tool empty > /dev/null
  cd "$work/caller"
  rm -rf test src/*
  stet add "$package" "$1" > /dev/null
  sed -E "s#^import (ops/)?trim #import $1 #" "$2" > src/main.stet
  stet release --fresh
  out/main > "$work/printed"

  # Stet saves a proof here if it took a long search. Under another name, it might not be found.
  if [ -n "$(ls proofs/found 2> /dev/null)" ]; then
    echo "These proofs are near the prover's limit, and need more steps:" $(ls proofs/found)
    exit 1
  fi

  cd "$package"
}

release_example() {
  release "$1" "$work/example.stet"
  diff "$work/shown" "$work/printed"
}

# README's first example, and what it says that prints.
awk '/^```/ { if (inside) exit; inside = 1; next } inside' "$package/README.md" > "$work/example.stet"
awk '/^It prints:/ { found = 1; next } found && /^[^ ]/ { exit } found && sub(/^    /, "")' \
  "$package/README.md" > "$work/shown"

release_example ops/trim
release_example air/trim
release ops/trim "$package/demo/main.stet"

# The name is the user's choice, so each run tries a new one.
release_example "port$(date +%s)/trim"
echo "All were released."
