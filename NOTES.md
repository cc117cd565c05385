# Notes

## Open questions about the spec
- **Is the string exactly the chosen length, or at most that?** The spec says both "of chosen length" and "never exceeds". It's at most that, and isn't padded. It's usually within two characters, and shorter if more points stop helping.
- **Which alphabet is safe?** The 64 characters `A-Z a-z 0-9 - _`, which need no escaping in a URL, an HTML attribute, JSON or CSV.
- **At what size is the error measured?** The string draws at any size, so one has to be chosen. It's the sum of squared differences in red, green and blue between a thumbnail of the photo and the decoded string, drawn at the thumbnail's size. The thumbnail has three pixels for each cell of the grid, and at least 32 a side. A kept move may raise the error slightly at another size.

## Rules that must always hold
1. My string is never longer than I asked for.
2. My string has only safe characters.
3. At any size, every pixel is painted exactly once: no cracks, and no overlaps.
4. The search never keeps a move unless the picture that my visitors decode gets closer to the photo.
5. A string that I stored always draws the same picture.
6. A damaged string never crashes my page. It's refused, or it draws some whole picture.

## Other rules
- The same photo, length and options always give the same string. A later version may give a better one, but has to draw the old ones as before.
- A string never starts with `-`, so it's safe as a command's argument.
- Below 10 characters, a placeholder is one flat color.
- A string with spaces or a newline around it is refused, like any other character outside the alphabet.
- Colors have five bits a channel, so a flat background can be off by a few levels. Pure white and black are exact.
