# lowpoly
Turns a product photo into a short string of colored triangle corners, to draw while the real picture loads. You choose the length, and about 200 characters makes most products recognizable. The string uses only `A-Z a-z 0-9 - _`, so it goes into an HTML attribute, a URL or JSON as it is, and it draws at any size. A server can also turn it into a small PNG that shows in a page's first paint.

## Use it
Add the package with `stet add DIR shop/lowpoly`, where DIR is this folder.

```stet
import shop/lowpoly

fn main() {
  // A photo of 2 by 1 pixels, red and then blue. Pass RGB or RGBA bytes, from the top row down.
  photo: List<u8> = [255, 0, 0, 0, 0, 255]
  text = lowpoly.encode(photo, 2, 1, max_length: 40)

  // Store the text beside the product, and later draw it as RGBA bytes.
  pixels = lowpoly.draw(text, 400, 200)
  Console.print("{text} draws {pixels.size / 4} pixels")
}
```

- `encode(pixels, width, height, max_length, options)` needs a length of at least 7. The string may be shorter than you ask. `Options { background, rounds, keep_size, keep_background }` sets the color behind a transparent photo (white), how long to search (8 rounds), whether the string holds the photo's size (no) and whether that color draws exactly (no). Decode your JPEG or PNG first, since the package reads no files.
- Keeping the size takes 7 of the characters, so it needs a length of at least 14. Decoders from before this option refuse such a string, so update those on your pages first.
- `draw(text, width, height)` fails with `Damaged` if the string is malformed.
- `size_of(text)` returns the photo's `Dimensions { width, height }`, or none if the string holds no size.
- `inline_picture(text, allowance, shape)` returns a PNG as a data URL, as "Put it straight into a page" shows.
- A side can have from 1 to 1,048,576 pixels. The area has no limit, so check a size that comes from a stranger before you draw it.
- A very thin or tiny product may be left out, with no warning. At 200 characters, 1 to 2 in 1,000 rods were lost, in shapes from square to 10 to 1 either way. Those lie along the long side, are 60% of it long, and are 1% to 3% of the short side thick. A speck that's 3% of the side is lost up to one time in six at 200 characters, and about half the time at 64.
- Shrinking a photo, and a drawing of 750,000 pixels or more, use all the cores that are idle. The answers are the same on any number.

For a shop's pages, or for node, `stet build lowpoly.stet --lib wasm -o dist` makes an ES module (134 KB gzipped, or 99 KB with `--min`, which is about as fast):

```js
import { draw } from "./dist/index.js";

const pixels = draw("ChYne8DCP9lUYhgPiBlvUC0-MkdrUqQlhg5VKICTy2xAEL3EOHMiFTgK3qPQMEGA", 400, 300);
const image = new ImageData(new Uint8ClampedArray(pixels), 400, 300);
document.querySelector("canvas").getContext("2d").putImageData(image, 0, 0);
```

## Match your shop's background
Colors have five bits a channel, so the gray #f3f3f3 comes out as 239 or 247, and shows as a tinted box on a page of that gray. Turn on `keep_background` if your products are transparent or shot on one house color, and the page has that color too. You don't need it for pure white or black.

A photo has a *plain backdrop* if one color, give or take two levels in each channel, fills at least half of its rim (its outermost rows and columns) and a quarter of its area. From 64 characters up, that backdrop draws as exactly the color, whatever the product's colors, if it's the background that you keep or, when you keep none, pure white or pure black. It may still blend next to the product, and at short lengths that blend can cross most of a narrow margin. A product of nearly that color may merge into it at short lengths. A smaller backdrop is often exact too, but that isn't promised.

```js
const text = encode(pixels, 1200, 900, 200, { background: Uint8Array.of(250, 247, 240), keepBackground: true });
```

- **Update the decoders on your pages first.** Those from before this option refuse such a string. An inline picture needs no decoder there.
- Transparent pixels count as the background, and about as much of the backdrop is exact as of a white one.
- An opaque photo's backdrop may be off by up to two levels in each channel. One that's further off, as with uneven lighting, doesn't count as the color. A JPEG of quality 60 or less can pass that limit.
- It's safe to turn on for a whole catalog. A photo with no pixel within two levels of the color gets the string that it would without the option. So may one that shows just a sliver, such as 1% of the photo at 200 characters.
- The string holds the color, so the other calls aren't told it. That takes about two characters and one of the palette's colors, but the shortest lengths are the same, with the size kept or not.
- Keeping the background may cost the product some accuracy at short lengths.

## Put it straight into a page
Encode with `keep_size`, and the string is all that your server has to store. The page then needs no script and no further request. In node:

```js
import { encode, inlinePicture, sizeOf } from "./dist/index.js";

const text = encode(pixels, 1200, 900, 200, { keepSize: true });  // Once, when the photo is added.

const { width, height } = sizeOf(text);
const html = `
  <div class="product">
    <img class="placeholder" src="${inlinePicture(text, 2000)}" alt="">
    <img class="photo" src="mug.jpg" width="${width}" height="${height}" alt="A teal mug">
  </div>`;
```

```css
.product { position: relative; max-width: 600px }
.product .placeholder { position: absolute; width: 100%; height: 100% }
.product .photo { position: relative; display: block; width: 100%; height: auto }
```

The photo's `width` and `height` give the box its shape before the photo arrives, so the page doesn't jump. The placeholder fills that box until the photo covers it. It would show through a transparent photo, so serve those flattened onto their background. If the page has a Content-Security-Policy, its `img-src` needs `data:`.

- The answer is `data:image/png;base64,` and a compressed PNG, and also goes as it is into a style's `url()`. The allowance covers all of it, and has to be at least 128. At 2,000, a typical product is 30 to 60 pixels wide, and the browser enlarges it.
- The shape is the `Dimensions` that you give, as in `inlinePicture(text, 2000, { width: 400, height: 300 })`, or else the size that the string holds. With neither, the call fails with `no_shape`. Another shape than the photo's stretches the picture.
- The PNG's long side is at most 128 pixels, and at most the shape's. Within that, one more pixel wouldn't fit, and a larger allowance never gives a smaller picture.

## Try the demo
It prints a string, and shows the picture if it's run in a terminal.

    stet build demo/main.stet -o tmp/demo
    tmp/demo --out tmp/mug.ppm              # a built-in mug, with the placeholder saved as a file
    tmp/demo tmp/mug.ppm --length 64        # a binary PPM photo, with 8 bits a channel
    tmp/demo --page tmp/page                # the page above, as index.html and photo.bmp

A photo on your own disk loads at once. To see the placeholder, serve that folder and slow the network in the browser's tools.

## How it works
A string holds a small palette and some points on a grid of up to 64 by 64 (src/format.stet), which the encoder makes square whatever the photo's shape. The points are joined by Delaunay's rule, with a fixed tie-break (src/triangle.stet), and each triangle blends its corners' colors (src/raster.stet). The encoder spreads points evenly, and then adds, moves, removes and recolors them, and adjusts the palette (src/search.stet). A move is kept only after redrawing just the affected triangles against a thumbnail of the photo, with the decoder's own spans and colors (src/draft.stet).

Most moves are ruled out before that. Sums along a triangle's edges (src/moments.stet) give bounds on its error (src/bounds.stet), and it's drawn only if those leave the choice open (src/shortlist.stet). So the string is the one that drawing every move would give. The table of sums takes up to 2.3 MB during a call, and is most of the encoder's memory.

A background that's kept is the palette's first color, with all eight bits a channel, and a plain backdrop of white or black gets a place there too. The search never changes those colors, and looks past their noise. It keeps the others from making a halo on a kept background (src/backdrop.stet), and from 64 characters up, from reaching the rim where that's backdrop (src/rim.stet).

An inline picture's size is found by halving the range of sizes, and each one that's tried is drawn and compressed (src/data_url.stet). The package writes the PNG itself (src/png.stet and src/zlib.stet).

These times are from bench/main.stet, on four cores of a Xeon server with AVX-512. With AVX2 alone, encoding takes about a fifth longer and drawing up to half as long again. Lengths past about 600 add little, since the grid gets no finer.

| Job | Time |
|-|-:|
| Encode 1200 × 900 to 64, 200 or 600 characters | 3.5, 13 or 46 ms |
| Encode 6000 × 4000 to 200 characters | 15 ms |
| Encode to 5,000 characters | 0.35 s |
| Draw 200 characters at 400 × 300 | 0.05 ms, or 0.2 ms in Wasm |
| Draw them at 3840 × 2160 | 1 ms |
| Make their inline picture in 2,000 characters | 1 ms, or 1.5 ms in Wasm |
| Make it at the full 128 × 96 | 4 ms |

bench/catalog.stet times a whole shop. It encodes 200 photos in 3 s, and then makes 11,000 drawings in 1.2 s.

## What's proved
Of `draw`, for any string and any size:
- It ends and never panics. It can still run out of memory, as a drawing takes four bytes for each pixel.
- It refuses just a side that's out of range, and a string that it finds damaged. Which strings count as damaged is only tested.
- There are no cracks and no overlaps: each pixel's center is in exactly one triangle, and the pixel has that triangle's blend. That the triangles are Delaunay's, and that the blend's formula is right, is only tested.

Of `encode`:
- It refuses just a length below 7 (or 14 with the size kept), a side that's out of range, and a wrong number of bytes. That it ends and doesn't panic is only tested.
- The string is never longer than you asked for, and has only the 64 safe characters.
- The string reads back as the very picture that the search ended with, so `draw` accepts it.
- `size_of` gives the photo's exact width and height if they were kept, and otherwise none.
- A string holds an exact color only if you asked to keep the background, and the color is then that background. A triangle with it at all three corners draws as exactly that, at any size.
- From 64 characters up, if it finds a plain backdrop of the background that you keep, or of white or black when you keep none, the string's palette has exactly that color. Finding it is only tested, and so is that the backdrop's pixels get the color, even if the photo is nothing else.
- The search keeps a move only if its own count of the error goes down. That this count is the decoded picture's error is checked for the first picture and the last (see below), and only tested in between.

Of `size_of` and `inline_picture`, for any arguments:
- They end and never panic, and refuse the strings that `draw` does. `size_of` refuses nothing else. `inline_picture` also refuses just an allowance below 128, and a shape that's missing or out of range.
- An inline picture is never longer than your allowance.
- Its sides are at most 128 and at most the shape's, and are in proportion to the nearest pixel. One more pixel on the long side wouldn't fit, or would pass those limits. That's proved of the code that chooses the size (src/data_url.stet). That it's given the right shape, and that the PNG's header has those sides, is only tested.

The proofs are of the source, with IEEE floats. Those of `encode` and `inline_picture` suppose that the drawings they make along the way finish. The longer proofs are in src/proofs/, and src/cover.stet says which triangle a pixel is in.

## What's checked on every call
`encode` draws the search's first picture and its last with the real decoder, and panics unless its count is that drawing's error. So a string that's returned is either the search's start, or decodes closer to the thumbnail than that did. That takes about 1% of the time at the usual lengths. The thumbnail, and the sum that measures the error, are only tested.

## What's only tested
- The string looks like the photo. A blank one would meet every claim above. checks/thin_products.stet tries thin products, which are the easiest to lose: 400 at any angle, and 400 along each of five shapes. It allows two of each 400 to be lost.
- A plain backdrop draws as its color. checks/plain_backdrops.stet tries 1,500 products. Beyond a sixteenth of the photo's side from the product, all of the rim has to be exact, and at least half of the backdrop.
- With the background kept, a photo that's all that color draws as exactly that. It's tried in generated colors, at every short length and on the largest photos.
- A kept backdrop is about as exact as a white one, and the product about as close as without the option. checks/backdrops.stet tries 80 products on four colors, half of them with noise. At 200 characters the share that's exact has to be within 0.75 points of white's, and at 64 within 2.
- A photo with no pixel near the kept color gets the string that it would without the option.
- An inline picture is a valid PNG, with exactly the pixels that `draw` gives. The tests read it with a reader that shares no code with the package (src/plain_png.tests), and test/hosts.sh with node's zlib.
- A larger allowance never gives a smaller picture. That's tried at every allowance where the answer can change, for a string whose larger drawings sometimes compress better.
- A string that keeps its size has the picture that 7 fewer characters would get without it.
- A photo gets the same string natively and in Wasm, and on one core or several. A string gets the same inline picture natively and in Wasm.
- A move is kept exactly when it fits and lowers the error (with an exact backdrop, both with its noise and without), as found by writing the string, reading it back and drawing all of it. checks/moves.stet tries 30,000 moves on small and large grids, without such a backdrop. A move that would change its color or tint its rim is refused too.
- The triangles match a brute-force version of the rule, both in a drawing and after any of the search's changes. The colors match exact arithmetic to within rounding (plus an eighth of a level at the longest sides).
- A stored string always draws the same pixels. A second decoder that shares no code with the package (src/version_0.tests) agrees on generated strings without a size or an exact color, and on which damaged ones are refused. tests/pinned.tests pins some with those. golden/stored.txt pins 16 strings at 8 sizes, natively and (but for most of the largest drawings) in Wasm. There's no checksum, so a damaged string may draw a wrong picture.
- The tuned code gives the answers of the plain versions in the tests: the thumbnail, the palette, the error, the search's moves and the pixels.
- A move's true gain is within its bounds. checks/bounds.stet tries 144,000 triangles, with photos that are made to strain them. The edges that they're summed along match whole-number arithmetic: checks/edges.stet tries every edge of 36 grids, and slow/all_edges.sh those of every grid. If a bound failed, the search would miss a good move, but couldn't keep a bad one.
- The search ends and doesn't panic. Its indexes and sums are checked at run time, apart from the wrapping arithmetic in its vector loops.
