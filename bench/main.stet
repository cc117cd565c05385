// Times encoding, drawing and inline pictures, on the demo's mug.

import lowpoly
import ../demo/mug

fn main() {
  for (width, height, length) in [
    (1200, 900, 64),
    (1200, 900, 200),
    (1200, 900, 600),
    (1200, 900, 5000),
    (6000, 4000, 200),
  ] {
    photo = mug.photo(width, height)
    var text = ""
    time = best_time(5, () => { text = lowpoly.encode(photo, width, height, length) })
    Console.print("encode {width} x {height} to {text.size} of {length} characters: {time}")
  }

  text = lowpoly.encode(mug.photo(1200, 900), 1200, 900, 200)
  for (width, height) in [(32, 24), (400, 300), (3840, 2160)] {
    var brightness = 0
    time = best_time(50, () => { brightness += lowpoly.draw(text, width, height)[0] })
    Console.print("draw {width} x {height}: {time} (checksum {brightness})")
  }

  shape = lowpoly.Dimensions { width: 1200, height: 900 }
  for allowance in [2000, 1_000_000] {
    var url = ""
    time = best_time(50, () => { url = lowpoly.inline_picture(text, allowance, shape) })
    Console.print("inline picture in {url.size} of {allowance} characters: {time}")
  }
}

fn best_time<E>(runs: Int, work: fn() fails E) -> Duration fails E {
  var best = 1h
  for _ in 0..runs {
    start = Clock.monotonic()
    work()
    best = min(best, Clock.monotonic() - start)
  }

  best
}
