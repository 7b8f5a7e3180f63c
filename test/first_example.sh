#!/bin/sh
# Runs README.md's first example, and compares what it prints with the output that's shown. Here the
# package is imported as `fano`, since test/add.sh already checks adding it as `radio/fano`.
set -eu

first_block() {
  awk -v fence="\`\`\`$1" '$0 == fence { inside = 1; next } inside && /^```/ { exit } inside' README.md
}

mkdir -p tmp/first_example
first_block stet | sed 's|^import radio/fano$|import fano|' > tmp/first_example/main.stet
first_block text > tmp/first_example/shown.txt
stet run tmp/first_example/main.stet > tmp/first_example/printed.txt
diff tmp/first_example/shown.txt tmp/first_example/printed.txt
