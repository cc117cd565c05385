# Notes

## Rules that must always hold
1. My string is never longer than I asked for.
2. My string has only safe characters.
3. At any size, every pixel is painted exactly once: no cracks, and no overlaps.
4. The search never keeps a move unless the picture that my visitors decode gets closer to the photo.
5. A string that I stored always draws the same picture.
6. No string crashes my page: a damaged one is refused, or draws some whole picture. No string, shape or allowance crashes the call for an inline picture either, or makes it draw something huge.
7. An inline picture is a valid PNG, with exactly the pixels that drawing its string at that size gives.
8. An inline picture is never longer than my allowance.
9. From 64 characters up, no product's colors make a plain backdrop lose its color. README.md says what's plain, and which colors this goes for. At any length, a photo that's all the background that I keep draws as exactly that color, in every pixel, at any size.
10. Unless I keep the background, a new string is accepted by decoders from before that option.

## Other rules
The owner has decided these:
- The limits in README.md are accepted, so long as it warns of them.
- At 200 characters, at most 1 in 100 of the rods that README.md describes may be lost.
- A string isn't padded. Up to about 400 characters it's usually within two of the length, and it's shorter if more points stop helping.
- Rule 4's error is the sum of squared differences in red, green and blue between a thumbnail of the photo and the string drawn at that size. The thumbnail has three pixels for each cell of the grid, and at least 32 a side. A kept move may raise the error slightly at another size.
- An inline picture needn't be the very largest that fits, since a larger drawing can compress better.
- The same arguments always give the same answer. A later version may give a photo another string, so long as ordinary ones look about as good and encode about as fast, and may compress better and so give a larger inline picture.

Strings:
- A string never starts with `-`, so it's safe as a command's argument.
- A string with spaces or a newline around it is refused, like any other character outside the alphabet.
- Below 10 characters, or 17 with the size kept, a placeholder is one flat color.

Backdrops:
- Rule 9's 64 characters include a size that's kept, so it holds from 57 without one.
- What's within a sixteenth of the photo's side from the product counts as next to it. The rim there is exact too where there's room, but not if a thin product would be lost.
- If white and black each fill half of the rim, both are exact. Either is also exact when another background is kept, unless that is plain too.
- A move has to get closer to the thumbnail both with an exact backdrop's noise and without it.
- A background is kept only if the photo shows it. That's so if it's a plain backdrop from 64 characters up, or else if some pixel has it and most of what would be drawn in that color is within two levels of it.
- With the background kept, a photo that's mostly that color is drawn as just that below about 14 characters, or 21 with the size kept.

Inline pictures:
- The drawing is stretched to the shape. Its short side is rounded to the nearest pixel, with halves going up, and is at least 1.
- A damaged string is refused as damaged, whatever else is wrong with the call.
