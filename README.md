# lowpoly
Turns a product photo into a short string of colored triangle corners, to draw while the real picture loads. You choose the length, and about 200 characters makes most products recognizable. The string uses only `A-Z a-z 0-9 - _`, so it goes into an HTML attribute, a URL or JSON as it is, and it draws at any size.

## Use it
Add the package with `stet add DIR shop/lowpoly`, where DIR is this folder.

```stet
import shop/lowpoly

fn main() {
  // A photo of 2 by 1 pixels, red and then blue. Pass RGB or RGBA bytes, from the top row down.
  photo: List<u8> = [255, 0, 0, 0, 0, 255]
  text = lowpoly.encode(photo, 2, 1, max_length: 40)

  // Store the text beside the product, and later draw it as RGBA bytes.
  pixels = lowpoly.draw(text, 400, 200)
  Console.print("{text} draws {pixels.size / 4} pixels")
}
```

- `encode(pixels, width, height, max_length, options)` needs a length of at least 7. `Options { background, rounds }` sets the color behind a transparent photo (white) and how long to search (8 rounds). Decode your JPEG or PNG first, since the package reads no files.
- `draw(text, width, height)` fails with `Damaged` if the string is malformed. The string doesn't hold the photo's size, so keep that too.
- A side can have from 1 to 1,048,576 pixels.
- Shrinking a photo, and a drawing of 750,000 pixels or more, use all the cores that are idle. The answers are the same on any number.

For a shop's pages, or for node, `stet build lowpoly.stet --lib wasm -o dist` makes an ES module (101 KB gzipped, or 79 KB with `--min`, which is about as fast):

```js
import { draw } from "./dist/index.js";

const pixels = draw("ChYne8DCP9lUYhgPiBlvUC0-MkdrUqQlhg5VKICTy2xAEL3EOHMiFTgK3qPQMEGA", 400, 300);
const image = new ImageData(new Uint8ClampedArray(pixels), 400, 300);
document.querySelector("canvas").getContext("2d").putImageData(image, 0, 0);
```

## Try the demo
It prints a string, and shows the picture if it's run in a terminal.

    stet build demo/main.stet -o tmp/demo
    tmp/demo --out tmp/mug.ppm              # a built-in mug, with the placeholder saved as a file
    tmp/demo tmp/mug.ppm --length 64        # any binary PPM photo

## How it works
A string holds a small palette and some points on a grid of up to 64 by 64 (src/format.stet). The points are joined by Delaunay's rule, with a fixed tie-break (src/triangle.stet), and each triangle blends its corners' colors (src/raster.stet). The encoder spreads points evenly, and then adds, moves, removes and recolors them, and adjusts the palette (src/search.stet). A move is kept only after redrawing just the affected triangles against a thumbnail of the photo, with the decoder's own spans and colors (src/draft.stet).

Most moves are ruled out before that. Sums along a triangle's edges (src/moments.stet) give bounds on its error (src/bounds.stet), and it's drawn only if those leave the choice open (src/shortlist.stet). So the string is the one that drawing every move would give. The table of sums takes up to 2.3 MB during a call, and is most of the encoder's memory.

These times are from bench/main.stet, on four cores of a Xeon server with AVX-512. With AVX2 alone, encoding takes about a fifth longer and drawing up to half as long again. Lengths past about 600 add little, since the grid gets no finer.

| Job | Time |
|-|-:|
| Encode 1200 × 900 to 64, 200 or 600 characters | 3.5, 12 or 46 ms |
| Encode 6000 × 4000 to 200 characters | 14 ms |
| Encode to 5,000 characters | 0.35 s |
| Draw 200 characters at 400 × 300 | 0.05 ms, or 0.2 ms in Wasm |
| Draw them at 3840 × 2160 | 1 ms |

bench/catalog.stet times a whole shop. It encodes 200 photos in 3 s, and then makes 11,000 drawings in 1.2 s.

## What's proved
- A string from `encode` is never longer than you asked for. That the search's starting picture fits is checked on every call, and the rest is proved.
- It has only the 64 safe characters.
- `encode` refuses just a length below 7, a side that's out of range, and a wrong number of bytes.
- The search changes its picture only when its running count of the error goes down. That this count is the decoded picture's error is only tested.
- Parsing a string never panics, whatever its bytes are. A drawing has four bytes for each pixel.

## What's only tested
- Every pixel belongs to exactly one triangle: on generated pictures, at every small size, and at the longest sides.
- A move is kept exactly when it fits and lowers the error, as found by writing the string, reading it back and drawing all of it.
- The triangles match a brute-force version of the rule after any changes, and the colors match exact arithmetic to within rounding (plus an eighth of a level at the longest sides).
- The tuned code gives the answers of the plain versions in the tests: the thumbnail, the palette, the search's moves and the pixels. A move's true gain is within its bounds. If that failed, the search would miss a good move, but couldn't keep a bad one.
- A picture reads back as it was written, and a stored string draws the same pixels, natively and in Wasm.
- A damaged string is refused or draws a whole picture. There's no checksum, so it may be a wrong one.
- The search, the triangulation and the painting end, and don't panic. Their indexes and sums are checked at run time, apart from the wrapping arithmetic in their vector loops.
