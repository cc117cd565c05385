# Reviews
The bugs in the two reviews of 2027-01-07 are fixed, and NOTES.md has the owner's answers to their questions.

## 2027-01-07, at 18c0545
One bug was found.

### Bug: a white product with a colored print loses the kept background
**Input.** A photo of 400 by 300 with a fully transparent backdrop. A white product covers columns 40 to 359 of rows 30 to 269, so the backdrop is 36% of the photo. Its print covers columns 140 to 259 of rows 105 to 194, in four upright stripes of 30 pixels: pure red, green, blue and cyan. Encode it to 200 with `Options { background: [243, 243, 243], keep_background: true }`, and draw it at 400 by 300.

**The right answer.** The corners and nearly all of the rim are 243, 243, 243. TICKET.md says that the plain backdrop around a product draws as exactly that color, and that this goes for a transparent photo. README.md excuses only a photo that doesn't show the color, or shows "just a sliver, such as 1%". NOTES.md's "most of what would be drawn in that color" can be read to allow this, but the owner didn't decide that line, and a white shirt or box with a print is an ordinary product.

**What it did.** With no warning, it returned the string that it gives without the option. Not one pixel is the background, so the placeholder is the tinted box that the ticket is about. An opaque backdrop in that color gives the same, and so does a black product on a dark one.

| Background | Product | Top left pixel at 64 | At 200 | Exact pixels at either |
|-|-|-|-|-:|
| 243, 243, 243 | white | 247, 255, 247 | 247, 247, 247 | 0 |
| 250, 247, 240 | white | 255, 255, 247 | 255, 255, 247 | 0 |
| 27, 30, 36 | black | 8, 16, 16 | 24, 33, 33 | 0 |

- These are from a native build, and Wasm gives the same top left pixels. All three are right without the print, or at 400 characters. The black product on white, without the option, has an exact rim at 200.
- On the gray, it still fails when the backdrop is 45% of the photo, and is right at 48%. At 64 or 128 characters, a plain red print is enough.
- With 20 random prints of twelve colors on a white or near-white product, at 200 characters, 19 lost the gray and all 20 the cream. With the product shaded too, 3 and 15 did.

### For the owner to decide
README.md or NOTES.md names each of these gaps. They're as described, but could hurt a shop.
- **Is two levels enough for uneven lighting?** BOX on a backdrop of 246, with 243 as the background, draws as 247. On one that runs from 239 to 247, 19% of the rim is exact. `encode` doesn't say whether the color was kept, so a shop can't easily list the photos that missed it.
- **Should a string have a checksum?** Of 45,000 strings with one character replaced, about 40% were drawn and not refused. Half of the changes were in the first ten characters. Every string that was cut short was refused.
- **Should keeping the background cost the product at short lengths?** On shaded discs, the product's squared error is about the same as without the option at 200 characters, but 20% to 40% higher at 20 or 32, and over twice as high for some photos. README.md says only that the color takes about two characters and one of the palette's colors.

### What else was tried
These found nothing. All but the demo went through the Wasm module.
- 3,300 random encodings of flat, noisy, checked, graded and transparent photos, from 1 to 5,000 pixels a side and from 7 to 14,000 characters, with every option. None panicked, was too long or had an unsafe character. A bare background was always exact, and a kept size was always right and took just 7 characters from the picture.
- Plain, pale, shaded and see-through products and soft shadows, on a dozen backgrounds. Noise that's all one way or in a gradient. Thin rods and specks, with the option and without.
- Strings that were cut, doubled, padded or changed. 6,670 inline pictures, read with node's zlib, compared with `draw` and checked for growing with the allowance.
- Photos of 1,048,576 by 3, 3 by 1,048,576 and 8,000 by 6,000, a huge length and allowance, and 0 and 65,535 rounds.
- The demo, with a file that's cut short, empty, commented or also its own output.

## 2027-01-07, a second review, at 644a123
One more bug was found. The code hasn't changed since the review above, so its bug is still open.

### Bug: with the default options, a pure white backdrop turns gray around a pale product
**Input.** A photo of 400 by 300 with a backdrop of 255, 255, 255. A product of 230, 230, 230 covers columns 80 to 319 of rows 60 to 239, so the backdrop is 64% of the photo. Its print covers columns 140 to 259 of rows 105 to 194, in four upright stripes of 30 pixels: pure red, green, blue and cyan. Encode it to 64 or 128 with no options, and draw it at 400 by 300.

**The right answer.** The corners and nearly all of the rim are 255, 255, 255. NOTES.md says "Pure white and black are exact", TICKET.md says "White is already exact", and README.md says of `keep_background`, "You don't need it for pure white or black".

**What it did.** The top left pixel is 247, 247, 247, and not one pixel is white, so the placeholder is a gray box on a white page. There's no warning. A transparent backdrop gives the same. With `keep_background` on, the whole rim is white at both lengths, so README.md advises against the option that this photo needs.

A larger product, over columns 40 to 359 of rows 30 to 269 and with the same print, can fail at 200 too. These are the top left pixels. Where one is wrong, no pixel is the backdrop's color, with the option or without.

| Backdrop | Product | At 64 or 128 | At 200 | At 400 |
|-|-|-|-|-|
| white | 245, 245, 245 | 247, 247, 247 | 247, 247, 247 | right |
| white | 230, 230, 230 | 239, 239, 239 | right | right |
| white | 250, 240, 220 | 255, 247, 231 | right | right |
| black | 10, 10, 10 | 8, 8, 8 | 8, 8, 8 | right |

- The table is from a native build. The first photo was tried natively and in Wasm.
- Of 200 random pale products on white, most of them with a print, 26 lost the white at 64 characters, 28 at 128 and none at 200. The option brought back all but one at each length. Of 200 strongly colored products, none lost it from 64 up.
- This isn't the bug above, which needs the option. Also, TICKET.md requires that without the option every photo keeps today's string, so the promise and that rule conflict for these photos.

### For the owner to decide
- **Is it all right that a thin product is lost far more often in a wide photo?** You allowed such losses so long as README.md says so. It gives under 1 in 1,000, at 200 characters or more, for rods that are "1% to 3% of the photo across", and says nothing of the photo's shape. The table has 1,000 level rods on white for each shape, at 200 characters. They're 60% of the width long and 1% to 3% of the height thick, and "lost" is as in checks/thin_products.stet. For example, a white photo of 1200 by 200 with 20, 120, 130 in columns 240 to 959 of rows 70 to 73 draws as plain white. Upright rods were lost at most once in 1,000. This isn't listed as a bug, since "across" may mean the long side.

  | Photo | 900 × 900 | 1200 × 900 | 1600 × 900 | 1200 × 400 | 1200 × 200 | 2000 × 200 |
  |-|-:|-:|-:|-:|-:|-:|
  | Lost | 0 | 2 | 7 | 15 | 197 | 396 |
  | Of those, drawn as plain white | 0 | 2 | 0 | 3 | 129 | 272 |

- **Is two levels enough for a compressed JPEG?** This adds to the question on uneven lighting. Go's JPEG encoder at quality 60 turns a backdrop of 200, 215, 230 into 201, 216, 233, and all 25 such photos lost the kept color. The cream did at quality 40. At 75 and 90, five colors were all kept.

### What else was tried
These found no bug.
- The ticket's BOX on 1,500 random backgrounds, with random product colors and noise. Shaded products with prints on mid-tone backgrounds, and busy ones with narrow margins.
- Photos that don't show the kept color. A few whose edges blend through it get another string than without the option, though README.md says that they get the same. Those that were looked at weren't tinted.
- One photo at rising lengths and rounds, and shapes up to 60 to 1. A longer string isn't always closer: 26 characters had up to 2.4 times the error of 25. One real photograph, and its inline picture's time.
- The Python build, from 16 threads, after a fork and for 1,500 rounds of calls with no growth in memory. A drawing and a photo of 40,000 by 30,000.
- The `--min` Wasm module against the plain one, and the demo under valgrind, which has no AVX-512, against a native run. Strings, pixels and inline pictures were the same.
- Wrong and extreme arguments from JavaScript and Python, and calls after one that ran out of memory. The demo through a pipe and a link, and with odd PPM headers.
