# Notes

## Open questions about the spec
- **Is the string exactly the chosen length, or at most that?** The spec says both "of chosen length" and "never exceeds". It's at most that, and isn't padded. Up to about 400 it's usually within two characters, and it's shorter if more points stop helping.
- **Which alphabet is safe?** The 64 characters `A-Z a-z 0-9 - _`, which need no escaping in a URL, an HTML attribute, JSON or CSV.
- **At what size is the error measured?** The string draws at any size, so one has to be chosen. It's the sum of squared differences in red, green and blue between a thumbnail of the photo and the decoded string, drawn at the thumbnail's size. The thumbnail has three pixels for each cell of the grid, and at least 32 a side. A kept move may raise the error slightly at another size.
- **Does every product have to show?** A very thin or small one can still be left out, with no warning, when no single move toward it lowers the error. At 200 characters or more, that's under 1 in 1,000 rods that are 1% to 3% of the photo across, mostly on a backdrop that's between two of the five-bit levels. A speck that's 3% of the side is lost up to one time in six at 200 characters, and about half the time at 64. Starting the search with a point on the worst pixel finds nearly all the specks, but adds about 0.5% to the error of ordinary photos, so it isn't done.
- **Should a drawing's area have a limit?** Only each side has one, so a caller who takes the size from a stranger has to limit it. A drawing that can't be allocated ends a Stet program, and throws an error in JavaScript or Python. A limit here would refuse a size that the spec allows.

## Rules that must always hold
1. My string is never longer than I asked for.
2. My string has only safe characters.
3. At any size, every pixel is painted exactly once: no cracks, and no overlaps.
4. The search never keeps a move unless the picture that my visitors decode gets closer to the photo.
5. A string that I stored always draws the same picture.
6. A damaged string never crashes my page. It's refused, or it draws some whole picture.

## Other rules
- The same photo, length and options always give the same string. A later version may give a better one, but has to draw the old ones as before.
- A string never starts with `-`, so it's safe as a command's argument.
- Below 10 characters, a placeholder is one flat color.
- A string with spaces or a newline around it is refused, like any other character outside the alphabet.
- Colors have five bits a channel, so a flat background can be off by a few levels. Pure white and black are exact.
