#!/bin/sh
# Follows README.md as a new user would, and checks that its example prints what it says.
set -eu

package=$PWD
user=$(mktemp -d)
trap 'rm -rf "$user"' EXIT
block() { sed -n "/^\`\`\`$1\$/,/^\`\`\`\$/{/^\`\`\`/!p;}" "$package/README.md"; }

cd "$user"
stet new . tool empty >/dev/null
stet add "$package" local/outcomes >/dev/null
echo '  may use Random' >>package.stet
block stet >src/main.stet
stet run src/main.stet >printed
block text | diff - printed
