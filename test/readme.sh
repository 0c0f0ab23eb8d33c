#!/bin/sh
# Follows README.md as a new user would: adds the package to an empty program, pastes in the
# example, and checks that it prints what README.md says.
set -eu

package=$PWD
program=$(mktemp -d)
trap 'rm -rf "$program"' EXIT
cd "$program"

# Prints the lines of README.md's first block in this language.
readme_block() {
  awk -v fence="\`\`\`$1" 'inside && $0 == "```" { exit } inside; $0 == fence { inside = 1 }' \
    "$package/README.md"
}

stet new . tool empty
stet add "$package" "$(sed -n 's/.*`stet add DIR \([^`]*\)`.*/\1/p' "$package/README.md")"
readme_block stet > src/main.stet
readme_block text > wanted
test -s wanted

stet build -o example
./example > printed
diff -u wanted printed

# An importer proves again whatever it relies on, and that can fail where the package's proof passes.
{ echo 'must not panic'; readme_block stet; } > src/main.stet
stet prove
