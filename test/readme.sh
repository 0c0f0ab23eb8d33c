#!/bin/sh
# Follows README.md as a new user would: adds the package to an empty program, pastes in each
# example, and checks that it prints what README.md says.
set -eu

package=$PWD
program=$(mktemp -d)
trap 'rm -rf "$program"' EXIT
cd "$program"

# Takes a language and a number, and prints the lines of that block of README.md.
readme_block() {
  awk -v fence="\`\`\`$1" -v wanted="$2" \
    'inside && $0 == "```" { exit } inside; $0 == fence && ++seen == wanted { inside = 1 }' \
    "$package/README.md"
}

stet new . tool empty
stet add "$package" "$(sed -n 's/.*`stet add DIR \([^`]*\)`.*/\1/p' "$package/README.md")"
for example in 1 2 3 4; do
  readme_block stet $example > src/main.stet
  readme_block text $example > wanted
  test -s wanted

  stet build -o example
  ./example > printed
  diff -u wanted printed

  # An importer proves again what it relies on, and that can fail where the package's proof passes.
  { echo 'must not panic'; readme_block stet $example; } > src/main.stet
  stet prove
done
