# Reviews

## 2027-01-07, at 18c0545
One bug was found.

### Bug: a white product with a colored print loses the kept background
**Input.** A photo of 400 by 300 with a fully transparent backdrop. A white product covers columns 40 to 359 of rows 30 to 269, so the backdrop is 36% of the photo. Its print covers columns 140 to 259 of rows 105 to 194, in four upright stripes of 30 pixels: pure red, green, blue and cyan. Encode it to 200 with `Options { background: [243, 243, 243], keep_background: true }`, and draw it at 400 by 300.

**The right answer.** The corners and nearly all of the rim are 243, 243, 243. TICKET.md says that the plain backdrop around a product draws as exactly that color, and that this goes for a transparent photo. README.md excuses only a photo that doesn't show the color, or shows "just a sliver, such as 1%". NOTES.md's "most of what would be drawn in that color" can be read to allow this, but the owner didn't decide that line, and a white shirt or box with a print is an ordinary product.

**What it did.** With no warning, it returned the string that it gives without the option. Not one pixel is the background, so the placeholder is the tinted box that the ticket is about. An opaque backdrop in that color gives the same, and so does a black product on a dark one.

| Background | Product | Top left pixel at 64 | At 200 | Exact pixels at either |
|-|-|-|-|-:|
| 243, 243, 243 | white | 247, 255, 247 | 247, 247, 247 | 0 |
| 250, 247, 240 | white | 255, 255, 247 | 255, 255, 247 | 0 |
| 27, 30, 36 | black | 8, 16, 16 | 24, 33, 33 | 0 |

- These are from a native build, and Wasm gives the same top left pixels. All three are right without the print, or at 400 characters. The black product on white, without the option, has an exact rim at 200.
- On the gray, it still fails when the backdrop is 45% of the photo, and is right at 48%. At 64 or 128 characters, a plain red print is enough.
- With 20 random prints of twelve colors on a white or near-white product, at 200 characters, 19 lost the gray and all 20 the cream. With the product shaded too, 3 and 15 did.

### For the owner to decide
README.md or NOTES.md names each of these gaps. They're as described, but could hurt a shop.
- **Is two levels enough for uneven lighting?** BOX on a backdrop of 246, with 243 as the background, draws as 247. On one that runs from 239 to 247, 19% of the rim is exact. `encode` doesn't say whether the color was kept, so a shop can't easily list the photos that missed it.
- **Should a string have a checksum?** Of 45,000 strings with one character replaced, about 40% were drawn and not refused. Half of the changes were in the first ten characters. Every string that was cut short was refused.
- **Should keeping the background cost the product at short lengths?** On shaded discs, the product's squared error is about the same as without the option at 200 characters, but 20% to 40% higher at 20 or 32, and over twice as high for some photos. README.md says only that the color takes about two characters and one of the palette's colors.

### What else was tried
These found nothing. All but the demo went through the Wasm module.
- 3,300 random encodings of flat, noisy, checked, graded and transparent photos, from 1 to 5,000 pixels a side and from 7 to 14,000 characters, with every option. None panicked, was too long or had an unsafe character. A bare background was always exact, and a kept size was always right and took just 7 characters from the picture.
- Plain, pale, shaded and see-through products and soft shadows, on a dozen backgrounds. Noise that's all one way or in a gradient. Thin rods and specks, with the option and without.
- Strings that were cut, doubled, padded or changed. 6,670 inline pictures, read with node's zlib, compared with `draw` and checked for growing with the allowance.
- Photos of 1,048,576 by 3, 3 by 1,048,576 and 8,000 by 6,000, a huge length and allowance, and 0 and 65,535 rounds.
- The demo, with a file that's cut short, empty, commented or also its own output.
