// Makes a placeholder for a photo, prints it, and shows it in the terminal.

import cli
import io
import lowpoly
import ./bmp
import ./mug
import ./page
import ./ppm { Image }

// Prints a placeholder string for a photo.
data Demo {
  photo: cli.File?,   // a binary PPM file, in place of the built-in mug
  length: Int = 200,  // the most characters that the string may have
  out: cli.File?,     // save the placeholder here as a PPM file, at the photo's size
  page: cli.File?,    // keep the size, and save index.html and photo.bmp in this folder
}

Demo is cli.Cli { photo as "PHOTO" }

fn main() -> u8 {
  demo = cli.read<Demo>("demo") catch e { return cli.report(e) }
  photo = if demo.photo is some(file) {
    ppm.decode(io.read(file.path()))
  } else {
    Image { width: 800, height: 600, pixels: mug.photo(800, 600) }
  }

  options = lowpoly.Options { keep_size: demo.page is not none }
  text = lowpoly.encode(photo.pixels, photo.width, photo.height, demo.length, options)
  io.write_stdout("{text}\n")
  if Terminal.is_terminal(:output) {
    show(text, 64, (32 * photo.height / photo.width).clamp(1, 32))
  }

  if demo.out is some(file) {
    rgba = lowpoly.draw(text, photo.width, photo.height)
    pixels = List.filled_by(photo.pixels.size, at => rgba[at / 3 * 4 + at % 3])
    io.save(file.path(), ppm.encode(Image { ..photo, pixels }))
  }

  if demo.page is some(folder) {
    io.make_folders(folder.path())
    io.save("{folder.path()}/photo.bmp", bmp.encode(photo))
    io.save("{folder.path()}/index.html", page.html(text, "photo.bmp").text())
  }

  0
}

// Each character shows two pixels, one above the other.
fn show(text: Str, columns: Int, lines: Int) {
  rgba = lowpoly.draw(text, columns, 2 * lines)
  var screen = ""
  for line in 0..lines {
    for column in 0..columns {
      upper = rgba[4 * (2 * line * columns + column)..]
      lower = upper[4 * columns..]
      screen.add("\u{1b}[38;2;{upper[0]};{upper[1]};{upper[2]}m")
      screen.add("\u{1b}[48;2;{lower[0]};{lower[1]};{lower[2]}m▀")
    }

    screen.add("\u{1b}[0m\n")
  }

  io.write_stdout(screen)
}
