// Times a shop's catalog: 200 photos are encoded one after another, and then each string is drawn
// 50 times for a listing and 5 times for a product page. An argument gives fewer photos.
//
// The times go to standard error, and fingerprints of the strings and pixels to standard output.

import lowpoly
import ./product { Backdrop, Photo }

fn main() {
  count = Env.args().first()?.to_int() else 200
  var texts = List<Text>(), encoding = 0s
  for index in 0..count {
    photo = catalog_photo(index)
    length = [200, 64, 200, 400, 200][(index + index / 5) % 5]
    start = Clock.monotonic()
    texts.push(lowpoly.encode(photo.pixels, photo.width, photo.height, length))
    encoding += Clock.monotonic() - start
  }

  Log.line("encode: {encoding}")
  Console.print("strings: {fingerprint(texts.join(" "), 1)}")
  time_drawing(texts, 400, 400, 50)
  time_drawing(texts, 1600, 1200, 5)
}

fn catalog_photo(index: Int) -> Photo {
  backdrops: [Backdrop; 5] = [:white, :light_gray, :busy, :white, :transparent]
  (width, height) = if index % 20 == index / 20 % 4 {
    (6000, 4000)
  } else {
    (1200 + 400 * (index % 2), 1200)
  }

  product.photo(index, width, height, backdrops[index % 5])
}

fn time_drawing(texts: [Text], width: Int, height: Int, times: Int) {
  var total: u32 = 0
  start = Clock.monotonic()
  for text in texts {
    for _ in 0..times {
      total +%= fingerprint(lowpoly.draw(text, width, height), 20_011)
    }
  }

  Log.line("draw {width} x {height}: {Clock.monotonic() - start}")
  Console.print("pixels at {width} x {height}: {total}")
}

// Reads only every so many bytes, so that it adds little to the time.
fn fingerprint(bytes: [u8], step: Int) -> u32 {
  var hash: u32 = 0
  for at in 0..bytes.size by step { hash = hash *% 31 +% u32(bytes[at]) }
  hash
}
