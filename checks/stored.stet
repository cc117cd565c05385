// Draws the strings in golden/stored.txt, and compares each drawing with its fingerprint. The
// larger sizes are painted on all cores, and the largest finds its edges in whole numbers.
//
// The file has a line of sizes, and then for each string, a line with it and a line with its
// fingerprints. Those are from before any tuning, or for a string that keeps a background, from
// when that was new. Shops have strings like these stored, so if one changes, the format needs a
// new version.

import lowpoly
import ../tests/common { fingerprint }

const stored: Str = embed "../golden/stored.txt"

fn main() -> u8 {
  lines = stored.lines()
  var wrong = 0
  for pair in lines[1..].chunks(2) {
    fingerprints = pair[1].words().list()
    for index, size in lines[0].words().list() {
      [width, height] = size.split('x').filter_map(side => side.to_int()) else panic("bad size")
      if "{fingerprint(lowpoly.draw(pair[0], width, height))}" != fingerprints[index] {
        Console.print("{pair[0]} has changed at {size}")
        wrong += 1
      }
    }
  }

  u8(wrong > 0)
}
