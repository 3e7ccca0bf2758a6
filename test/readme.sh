#!/bin/sh
set -e

# Runs README.md's example in a new project, as a user would, and compares what it prints.
package=$PWD
folder=$(mktemp -d)
trap 'rm -r "$folder"' EXIT
block() { sed -n "/^\`\`\`$1\$/,/^\`\`\`\$/p" "$package/README.md" | sed '1d;$d'; }

stet new "$folder/app" tool empty
cd "$folder/app"
stet add "$package" local/tokenswap
block stet > src/main.stet
stet run src/main.stet > "$folder/printed"
block text | diff - "$folder/printed"
