#!/bin/sh
# A string that's made on a server is drawn in a browser, so both have to paint the same pixels. A
# photo has to get the same string from either, too.
set -e
if ! command -v node > /dev/null; then
  echo "node isn't installed" > "$SKIP_FILE"
  exit 0
fi

work=$(mktemp -d)
trap 'rm -rf "$work"' EXIT
stet build demo/main.stet -o "$work/demo"
"$work/demo" --out "$work/native.ppm" > "$work/text"
"$work/demo" "$work/native.ppm" > "$work/second"
stet build lowpoly.stet --lib wasm -o "$work/dist"

cat > "$work/check.mjs" <<'END'
import assert from "node:assert";
import { readFileSync } from "node:fs";
import { Aborted, Damaged, draw, encode } from "./dist/index.js";

const text = readFileSync("text", "utf8").trim();
const pixels = draw(text, 800, 600);
const native = readFileSync("native.ppm").subarray(-3 * 800 * 600);
assert(native.equals(pixels.filter((_, at) => at % 4 != 3)), "the pixels differ");
assert.match(encode(pixels, 800, 600, 64), /^[A-Za-z0-9_-]{7,64}$/);
assert.equal(encode(native, 800, 600, 200), readFileSync("second", "utf8").trim());
assert.throws(() => draw(text.slice(0, -1), 8, 8), Damaged);

// A drawing that can't fit in memory ends only its own call. The rest of this script draws after it.
assert.throws(() => draw(text, 1 << 20, 1 << 20), Aborted);

// checks/stored.stet describes this file, and checks it natively. The last size is slow here, so only
// the last string tries it.
const [sizes, ...lines] = readFileSync("stored.txt", "utf8").trim().split("\n");
for (let line = 0; line < lines.length; line += 2) {
  const tried = sizes.split(" ").slice(0, line + 2 < lines.length ? -1 : undefined);
  for (const [index, size] of tried.entries()) {
    const drawing = draw(lines[line], ...size.split("x").map(Number));
    let hash = 0;
    for (let at = 0; at < drawing.length; at++) hash = (Math.imul(hash, 31) + drawing[at]) | 0;
    assert.equal(hash >>> 0, Number(lines[line + 1].split(" ")[index]), `${lines[line]} at ${size}`);
  }
}
END
cp golden/stored.txt "$work"
cd "$work"
node check.mjs
