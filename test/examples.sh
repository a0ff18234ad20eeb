#!/bin/sh
# Checks that each page's example runs as shown. A page has a program in its first block of code,
# and what that prints in its second.

mkdir -p tmp
program=tmp/example.stet
trap 'rm -f "$program"' EXIT
status=0

# Prints block number $1 of the page $2.
block() {
  awk -v wanted="$1" '/^```/ { fences += 1; next } fences == 2 * wanted - 1' "$2"
}

for page in README.md docs/keys.md; do
  # Inside this project, the package has no scope.
  block 1 "$page" | sed 's|^import local/|import |' > "$program"
  if ! output=$(stet run "$program") || [ "$output" != "$(block 2 "$page")" ]; then
    printf 'The example in %s printed:\n%s\n' "$page" "$output"
    status=1
  fi
done

exit $status
