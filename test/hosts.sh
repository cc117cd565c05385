#!/bin/sh
# A string that's made on a server is drawn in a browser, so both have to paint the same pixels. A
# photo has to get the same string from either, too, and a string the same inline picture.
set -e
if ! command -v node > /dev/null; then
  echo "node isn't installed" > "$SKIP_FILE"
  exit 0
fi

work=$(mktemp -d)
trap 'rm -rf "$work"' EXIT
stet build demo/main.stet -o "$work/demo"
"$work/demo" --out "$work/native.ppm" > "$work/text"
"$work/demo" "$work/native.ppm" > "$work/second"
"$work/demo" "$work/native.ppm" --page "$work/page" > "$work/sized"
stet build lowpoly.stet --lib wasm -o "$work/dist"

cat > "$work/check.mjs" <<'END'
import assert from "node:assert";
import { readFileSync } from "node:fs";
import { crc32, inflateSync } from "node:zlib";
import {
  Aborted, BadInlineRequest, BadSize, Damaged, draw, encode, inlinePicture, sizeOf,
} from "./dist/index.js";

const text = readFileSync("text", "utf8").trim();
const pixels = draw(text, 800, 600);
const native = readFileSync("native.ppm").subarray(-3 * 800 * 600);
assert(native.equals(pixels.filter((_, at) => at % 4 != 3)), "the pixels differ");
assert.match(encode(pixels, 800, 600, 64), /^[A-Za-z0-9_-]{7,64}$/);
assert.equal(encode(native, 800, 600, 200), readFileSync("second", "utf8").trim());
assert.throws(() => draw(text.slice(0, -1), 8, 8), Damaged);

const sized = readFileSync("sized", "utf8").trim();
assert.equal(encode(native, 800, 600, 200, { keepSize: true }), sized);
assert.deepEqual(sizeOf(sized), { width: 800, height: 600 });
assert.strictEqual(sizeOf(text), null);
assert(readFileSync("page/index.html", "utf8").includes(`"${inlinePicture(sized, 2000)}"`));
assert.throws(() => inlinePicture(text, 2000), BadInlineRequest);
assert.throws(() => inlinePicture(sized, 2000, { width: 0, height: 300 }), BadSize);

// tests/pinned.tests has the same photo and string.
const cutout = Uint8Array.of(0, 0, 0, 0, 20, 120, 130, 255, 248, 249, 240, 255);
const onCream = encode(cutout, 3, 1, 40, { background: Uint8Array.of(250, 247, 240), keepBackground: true });
assert.equal(onCream, "Saav17-AFtE-A3wBghBBz5QBbGAfnbJ9QHAMeABw");

// A drawing that can't fit in memory ends only its own call. The rest of this script draws after it.
assert.throws(() => draw(text, 1 << 20, 1 << 20), Aborted);

// checks/stored.stet describes this file, and checks it natively. The last size is slow here, so only
// the last string tries it.
const [sizes, ...lines] = readFileSync("stored.txt", "utf8").trim().split("\n");
for (let line = 0; line < lines.length; line += 2) {
  const tried = sizes.split(" ").slice(0, line + 2 < lines.length ? -1 : undefined);
  for (const [index, size] of tried.entries()) {
    const drawing = draw(lines[line], ...size.split("x").map(Number));
    let hash = 0;
    for (let at = 0; at < drawing.length; at++) hash = (Math.imul(hash, 31) + drawing[at]) | 0;
    assert.equal(hash >>> 0, Number(lines[line + 1].split(" ")[index]), `${lines[line]} at ${size}`);
  }
}

// The tests in Stet have a reader that was written for them. This one has the real zlib.
function readPng(file) {
  const chunks = {};
  for (let at = 8; at < file.length; at += 12 + file.readUInt32BE(at)) {
    const end = at + 8 + file.readUInt32BE(at);
    assert.equal(file.readUInt32BE(end), crc32(file.subarray(at + 4, end)));
    chunks[file.toString("latin1", at + 4, at + 8)] = file.subarray(at + 8, end);
  }

  const [width, height] = [chunks.IHDR.readUInt32BE(0), chunks.IHDR.readUInt32BE(4)];
  const rows = inflateSync(chunks.IDAT);
  assert.equal(rows.length, height * (1 + 3 * width));
  const pixels = new Uint8Array(4 * width * height).fill(255);
  for (let y = 0, from = 0; y < height; y++) {
    assert.equal(rows[from++], 4, "only Paeth's filter is read here");
    for (let x = 0; x < 4 * width; x++) {
      if (x % 4 == 3) continue;
      const byteAt = (x, y) => (x < 0 || y < 0 ? 0 : pixels[4 * width * y + x]);
      const near = [byteAt(x - 4, y), byteAt(x, y - 1), byteAt(x - 4, y - 1)];
      const misses = near.map(byte => Math.abs(near[0] + near[1] - near[2] - byte));
      pixels[4 * width * y + x] = rows[from++] + near[misses.indexOf(Math.min(...misses))];
    }
  }

  return { width, height, pixels };
}

for (const stored of lines.filter((_, line) => line % 2 == 0)) {
  for (const [width, height] of [[400, 300], [3, 1000], [1 << 20, 1 << 20]]) {
    for (const allowance of [128, 300, 2000, 1_000_000]) {
      const url = inlinePicture(stored, allowance, { width, height });
      const image = readPng(Buffer.from(url.split(",")[1], "base64"));
      assert(url.length <= allowance);
      assert.deepEqual(image.pixels, draw(stored, image.width, image.height));
    }
  }
}
END
cp golden/stored.txt "$work"
cd "$work"
node check.mjs
