# Notes

## Open questions about the spec
None.

## Rules that must always hold
1. My string is never longer than I asked for.
2. My string has only safe characters.
3. At any size, every pixel is painted exactly once: no cracks, and no overlaps.
4. The search never keeps a move unless the picture that my visitors decode gets closer to the photo.
5. A string that I stored always draws the same picture.
6. A damaged string never crashes my page. It's refused, or it draws some whole picture.
7. An inline picture is a valid PNG, with exactly the pixels that drawing its string at that size gives.
8. An inline picture is never longer than my allowance.
9. No string, shape or allowance crashes the call for an inline picture, or makes it draw something huge.
10. With the background kept, the string of a photo that's all my background color draws as exactly that color, in every pixel, at any size.
11. From 64 characters up, no product's colors make a plain backdrop lose its color. README.md says what's plain, and which colors this goes for.
12. Unless I keep the background, a new string is accepted by decoders from before that option.

## Other rules
The owner has decided these:
- The length is a maximum, and a string isn't padded. Up to about 400 it's usually within two characters, and it's shorter if more points stop helping.
- The alphabet is the 64 characters `A-Z a-z 0-9 - _`.
- The error is measured on a thumbnail. It's the sum of squared differences in red, green and blue between that and the decoded string, drawn at the thumbnail's size. The thumbnail has three pixels for each cell of the grid, and at least 32 a side. A kept move may raise the error slightly at another size.
- A very thin or tiny product may be left out, so long as README.md says so. At 200 characters, that's at most 1 in 100 rods that lie along the long side and are 1% to 3% of the short side thick, in shapes up to 10 to 1 either way.
- A drawing's area has no limit, so long as README.md says so.
- An inline picture needn't be the very largest that fits. It fits, one more pixel on its long side wouldn't, and a larger allowance never gives a smaller one.
- A later version may give a photo another string, so long as ordinary ones look about as good and encode about as fast.
- Two levels of noise is the limit for a backdrop, so long as README.md warns that a JPEG of quality 60 or less can pass it.
- A string has no checksum.
- Keeping the background may cost the product some accuracy at short lengths, so long as README.md says so.

Strings:
- The same photo, length and options always give the same string.
- A string never starts with `-`, so it's safe as a command's argument.
- Below 10 characters, or 17 with the size kept, a placeholder is one flat color.
- A string with spaces or a newline around it is refused, like any other character outside the alphabet.
- Colors have five bits a channel, so a flat background can be off by a few levels. Pure white and black can be exact, and so can a background that's kept.
- A string holds its photo's exact size only if that was asked for. It then has the picture that 7 fewer characters would get without the size, and a length below 14 is refused.
- A decoder from before sizes were kept refuses a string that holds one, as being from a later version.
- Asking for a string's size refuses just the strings that drawing does. Holding none isn't a failure.

Plain backdrops:
- The 64 characters include a size that's kept, so the rule holds from 57 without one.
- What's within a sixteenth of the photo's side from the product counts as next to it. The rim there is exact too where there's room, but not if a thin product would be lost.
- If white and black each fill half of the rim, both are exact. One of them is also exact when another background is kept, unless that is plain too.
- Rule 4 is still measured on the thumbnail as it is, with its noise. A move also has to get closer to the thumbnail without that noise.

Keeping the background:
- It's off unless it's asked for. The color is the one that shows through a transparent photo, and may be any red, green and blue.
- The product's own colors are no more exact than without the option.
- A photo that doesn't show the color is accepted, and gets the string that it would without the option. It shows the color if that's a plain backdrop from 64 characters up, or else if some pixel has it and most of what would be drawn in that color is within two levels of it.
- The shortest lengths are still 7, and 14 with the size kept. The color takes about two characters, so below about 14, or 21 with the size kept, a photo that's mostly backdrop is drawn as just that.
- The string holds the color, so no other call is told it. A decoder from before this option refuses such a string, as being from a later version.

Inline pictures:
- The shape is the one that's given, or else the string's size. With neither, the call is refused.
- The long side is at most 128 pixels, and at most the shape's. The short side is in proportion, rounded to the nearest pixel with halves going up, and is at least 1.
- The allowance covers the whole answer. One below 128 is refused, and from 128 up every string that draws gets a picture.
- A damaged string is refused as damaged, whatever else is wrong with the call.
- The same arguments always give the same answer. A later version may compress better, and so give a larger picture.
