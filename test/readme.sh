#!/bin/sh
# Runs README.md's examples as they're shown, and expects the output that it gives for them.
set -e
if ! command -v node > /dev/null; then
  echo "node isn't installed" > "$SKIP_FILE"
  exit 0
fi

package=$PWD
work=$(mktemp -d)
trap 'rm -rf "$work"' EXIT

# Prints the block of code that's in this language.
block() { sed -n "/^\`\`\`$1\$/,/^\`\`\`\$/p" "$package/README.md" | sed '1d;$d'; }

stet build lowpoly.stet --lib wasm -o "$work/dist"
cd "$work"
block text > expected
block js > example.mjs
node example.mjs | diff expected -
grep -q 'src="data:image/png;base64,' product.html

stet new shop tool empty
cd shop
rm -f src/main.tests
block stet > src/main.stet
stet add "$package" shop/lowpoly
[ "$(stet run src/main.stet)" = "$(head -n 1 ../expected)" ]
