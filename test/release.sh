#!/bin/sh
# Releases programs that import the package as README.md says. An importer proves the package's
# claims again, with less help than they get here, so the package's own proof doesn't cover this.
set -eu

package=$PWD
work=$(mktemp -d)
trap 'rm -rf "$work"' EXIT
cd "$work"
stet new app tool
cd app
stet add "$package" keyboard/shortlinks
rm src/* test/*

# Prints the README's block of code that has this number.
readme_code() {
  awk -v wanted="$1" '/^```/ { on = /stet/ && ++count == wanted; next } on' "$package/README.md"
}

readme_code 1 > src/main.stet
stet release
out/main > "$work/printed"
printf 'saved 266 bytes\nhello, world\n' | diff - "$work/printed"
