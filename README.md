# lowpoly
This package gives a shop's page something recognizable to show while a product photo loads. It turns the photo into a short string of colored triangle corners, which draws at any size. About 200 characters is enough for most products. The string uses only `A-Z a-z 0-9 - _`, so it goes into an HTML attribute, a URL or JSON as it is.

## From a photo to a page
Encode each photo once and store its string. When you serve the page, turn the string into a small inline PNG, which shows in the first paint with no script and no further request.

Build the package as an ES module:

    stet build lowpoly.stet --lib wasm -o dist

Then save this beside dist/ as example.mjs, and run `node example.mjs`:

```js
import { writeFileSync } from "node:fs";
import { encode, inlinePicture, sizeOf } from "./dist/index.js";

// This stands in for your decoded JPEG or PNG. It's a teal plate on white, as RGB bytes.
const pixels = new Uint8Array(3 * 400 * 300).fill(255);
for (let y = 0; y < 300; y++) {
  for (let x = 0; x < 400; x++) {
    if (Math.hypot(x - 200, y - 150) < 110) pixels.set([20, 120, 130], 3 * (400 * y + x));
  }
}

// When the photo is added, make a string of at most 100 characters, and store it.
const text = encode(pixels, 400, 300, 100, { keepSize: true });
console.log(text);

// When the page is served, the string is all that you need.
const { width, height } = sizeOf(text);
const placeholder = inlinePicture(text, 2000);
console.log(`${width} by ${height}, ${placeholder.slice(0, 30)}… (${placeholder.length} characters)`);

writeFileSync("product.html", `<!doctype html>
  <style>
    .product { position: relative; max-width: 600px }
    .product .placeholder { position: absolute; width: 100%; height: 100% }
    .product .photo { position: relative; display: block; width: 100%; height: auto }
  </style>
  <div class="product">
    <img class="placeholder" src="${placeholder}" alt="">
    <img class="photo" src="plate.jpg" width="${width}" height="${height}" alt="A teal plate">
  </div>`);
```

It prints:

```text
IAMeACVqqq__8T4Y3sDXEk_BJKChEABwENCwCWzDWlwBRQCVLKf8tAQBNkmDgGoqOB3xUVU0AwVHYkFkQZQ2AZbASSGhMYCPwCSA
400 by 300, data:image/png;base64,iVBORw0K… (1994 characters)
```

Open product.html, and you'll see a soft teal plate where plate.jpg will be. The photo's `width` and `height` give the box its shape, so the page doesn't jump, and the placeholder fills the box until the photo covers it. It would show through a transparent photo, so serve those flattened onto their background. If the page has a Content-Security-Policy, its `img-src` needs `data:`.

A Stet program adds the package with `stet add DIR shop/lowpoly`, where DIR is this folder, and makes the same calls:

```stet
import shop/lowpoly

fn main() {
  pixels = List.filled_by(3 * 400 * 300, at => {
    is_plate = (at / 3 % 400 - 200).pow(2) + (at / 3 / 400 - 150).pow(2) < 110 * 110
    u8(if is_plate { [20, 120, 130][at % 3] } else { 255 })
  })

  // This prints the same string as the example above.
  Console.print(lowpoly.encode(pixels, 400, 300, 100, lowpoly.Options { keep_size: true }))
}
```

## The calls
JavaScript spells these names in camel case.

- `encode(pixels, width, height, max_length, options)` takes RGB or RGBA bytes, from the top row down. The length has to be at least 7, and the string may be shorter than you ask.
- `draw(text, width, height)` returns RGBA bytes, as a canvas's `ImageData` takes them. It fails with `Damaged` if the string is malformed.
- `size_of(text)` returns the photo's width and height, or none if the string doesn't keep them.
- `inline_picture(text, allowance, shape)` returns a PNG as a data URL, for a `src` or a style's `url()`. The allowance covers the whole URL, and has to be at least 128. At 2,000, a typical product is 30 to 60 pixels wide, and the browser enlarges it. The shape is the `Dimensions` that you give, or else the size that the string keeps, and with neither the call fails. The PNG's long side is at most 128 pixels, and at most the shape's.

| Option | Default | What it does |
|-|-|-|
| `background` | white | This color shows through a transparent photo. |
| `keep_background` | off | That color draws exactly, as the next section explains. |
| `keep_size` | off | The string keeps the photo's size. That takes 7 characters, so the length has to be at least 14. |
| `rounds` | 8 | The search goes over the picture this many times. |

## Match your shop's background
Colors have five bits a channel, so the gray #f3f3f3 comes out as 239 or 247, and shows as a tinted box on a page of that gray. Turn on `keep_background` if your products are transparent or shot on one house color, and the page has that color too. In JavaScript, pass `{ background: Uint8Array.of(243, 243, 243), keepBackground: true }`. You don't need it for pure white or black.

A photo has a *plain backdrop* if one color, give or take two levels in each channel, fills at least half of its rim (its outermost rows and columns) and a quarter of its area. Transparent pixels count as the background. From 64 characters up, that backdrop draws as exactly the color, whatever the product's colors, if it's the background that you keep or, when you keep none, pure white or pure black.

It may still blend next to the product, and at short lengths that blend can cross most of a narrow margin. A product of nearly that color may merge into it at short lengths. A smaller backdrop is often exact too, but that isn't promised.

The option is safe to turn on for a whole catalog. A photo with no pixel within two levels of the color gets the string that it would without the option, and so may one that shows just a sliver of it.

## Limits and warnings
- **Update the decoders on your pages before you keep the size or the background.** Those from before an option refuse a string that uses it. An inline picture needs no decoder on the page.
- **A drawing's area has no limit.** A side can have from 1 to 1,048,576 pixels, and each pixel takes four bytes, so check a stranger's size before you draw it.
- **A very thin or tiny product may be left out, with no warning.** At 200 characters, 1 to 2 in 1,000 rods were lost, in shapes from square to 10 to 1 either way. Those lie along the long side, are 60% of it long, and are 1% to 3% of the short side thick. A speck that's 3% of the side is lost up to one time in six at 200 characters, and about half the time at 64.
- **A backdrop that's more than two levels off doesn't count as its color.** Uneven lighting can pass that limit, and so can a JPEG of quality 60 or less.
- **Keeping the background may cost the product some accuracy at short lengths.** It takes about two characters and one of the palette's colors.
- **A string has no checksum,** so a damaged one may draw a wrong picture.

## What's proved and what's only tested
These are the rules that must always hold, numbered as in NOTES.md. A proof covers every input, and a test only those that it tries.

| | Rule | Status |
|-:|-|-|
| 1 | A string is never longer than you asked for. | Proved |
| 2 | A string has only safe characters. | Proved |
| 3 | At any size, every pixel is painted exactly once. | Proved |
| 4 | A move is kept only if the decoded picture gets closer to the photo. | Partly proved |
| 5 | A stored string always draws the same picture. | Tested |
| 6 | No string, shape or allowance causes a crash or a huge inline picture. | Proved |
| 7 | An inline picture is a valid PNG, with the pixels that `draw` gives. | Tested |
| 8 | An inline picture is never longer than your allowance. | Proved |
| 9 | A plain backdrop is exact as described above, and so is a photo that's all the kept background. | Partly proved |
| 10 | Unless you keep the background, decoders from before that option accept the string. | Tested |

**Rule 4.** It's proved that a move is kept only if the search's own count of the error goes down. On every call, `encode` checks that count against the real decoder for its first picture and its last, and panics if they differ. That it's right for the moves in between is only tested, as is the way that it's measured, on a thumbnail of the photo.

**Rule 9.** It's proved that when the encoder finds such a backdrop, the string's palette has exactly its color. It's also proved that a triangle with the kept background at all three corners draws as exactly that. Finding the backdrop, and giving its pixels that color, are only tested.

These are proved too:
- `draw` accepts every string that `encode` returns.
- A string keeps a size or a background only if you asked, and then it's exactly the one that you gave.
- `encode` refuses only a length that's too short, a side that's out of range or a wrong number of bytes.
- The other calls always end, and all refuse the same strings. Beyond those, they refuse only a side that's out of range, an allowance below 128 or a missing shape.
- The size that's chosen for an inline picture is in proportion to its shape, and one more pixel on its long side wouldn't fit or would pass the limits.

These are only tested:
- The string looks like the photo. A blank one would meet every proof above.
- `encode` ends and doesn't panic.
- The right strings count as damaged, the triangles are Delaunay's, and the blend's formula is right.
- A kept background is about as exact as a white one, and keeping a color that the photo lacks changes nothing.
- Keeping the size takes just 7 characters from the picture.
- An inline picture gets the right shape and the chosen size, and a larger allowance never gives a smaller one.
- The answers are the same natively and in Wasm, and on any number of cores.
- The tuned code gives the answers of the plain versions in the tests.

The proofs are of the source, with IEEE floats. They suppose that memory doesn't run out, and those of `encode` and `inline_picture` that the drawings made along the way finish.

## Speed
These times are from bench/main.stet, on four cores of a Xeon server with AVX-512. Large photos and drawings use all the cores that are idle. Lengths past about 600 add little, since the grid gets no finer. The Wasm module is 132 KB gzipped, or 100 KB if it's built with `--min`.

| Job | Time |
|-|-:|
| Encode 1200 × 900 to 64, 200 or 600 characters | 3.5, 13 or 46 ms |
| Encode 6000 × 4000 to 200 characters | 15 ms |
| Draw 200 characters at 400 × 300 | 0.05 ms, or 0.2 ms in Wasm |
| Make their inline picture in 2,000 characters | 1 ms, or 1.5 ms in Wasm |

## Try the demo
The demo prints a photo's string, and shows the picture if it's run in a terminal.

    stet build demo/main.stet -o tmp/demo
    tmp/demo --out tmp/mug.ppm              # a built-in mug, with the placeholder saved as a file
    tmp/demo tmp/mug.ppm --length 64        # a binary PPM photo, with 8 bits a channel
    tmp/demo --page tmp/page                # a page like the one above, with its photo

To see that page's placeholder, serve its folder and slow the network in the browser's tools.

## Change the code
AGENTS.md has a map of the code, the words that it uses and the way to check a change. NOTES.md has the owner's rules.
