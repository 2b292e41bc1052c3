#!/bin/sh
# Checks that README.md's example runs as it's shown. It runs in the package's folder.
set -eu

# Prints the README's block of code in one language.
block() { sed -n "/^\`\`\`$1\$/,/^\`\`\`\$/p" README.md | sed '1d;$d'; }

block cpp | diff - hosts/cpp/example.cpp

# The commands build in dist/, to leave out/ alone. All but the last only build.
commands=$(block sh | sed 's|out|dist/readme|g')
echo "$commands" | sed '$d' | sh -e
echo "$commands" | tail -n 1 | sh -e > dist/readme/printed.txt
block text | diff - dist/readme/printed.txt
