#!/bin/sh
# Runs README.md's example in a new program, as a user would, and checks what it prints.
set -e
package=$PWD
scratch=$(mktemp -d)
trap 'rm -rf "$scratch"' EXIT

# Prints the README's block of code in this language.
code_block() { sed -n "/^\`\`\`$1\$/,/^\`\`\`\$/p" "$package/README.md" | sed '1d;$d'; }

stet new "$scratch/app" tool empty
cd "$scratch/app"
stet add "$package" laptop/checkpoint
code_block stet > src/main.stet
stet run src/main.stet > printed
code_block text | diff - printed
