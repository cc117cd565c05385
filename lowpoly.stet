// Turns a product photo into a short string of colored triangle corners, and draws that string at
// any size while the real picture loads.

pub module

import ./src/backdrop
import ./src/bits
import ./src/data_url
import ./src/decoder
import ./src/format { Shape }
import ./src/layout
import ./src/raster { Side }
import ./src/search
import ./src/start
import ./src/photo { Photo }

// The most pixels that a photo or a drawing can have along one side.
export const max_side = raster.max_side

// The shortest length that can be asked for. It has room for one color.
export const min_length = layout.min_length

// The shortest length for a string that keeps the photo's size.
export const min_length_with_size: Int = min_length + format.size_length

// The smallest allowance for an inline picture. It has room for one pixel.
export const min_allowance = data_url.min_allowance

// A width and a height, in pixels.
pub data Dimensions { width: Int, height: Int }

// Why a string couldn't be drawn.
pub type Damaged = format.Damaged

// A width or a height isn't from 1 to max_side.
pub data BadSize { width: Int, height: Int }

BadSize is Shown {
  fn text(self) -> Text {
    "{@width} by {@height} pixels: each side has to be from 1 to {max_side}"
  }
}

// Why a photo couldn't be encoded.
pub type BadRequest =
  | length_too_short(Int)  // This is less than min_length.
  | wrong_byte_count(Int)  // This is neither three nor four bytes for each pixel.
  | no_room_for_size(Int)  // The size is to be kept, and this is less than min_length_with_size.

BadRequest is Shown {
  fn text(self) -> Text {
    match self {
      :length_too_short(length) => "a placeholder needs {min_length} characters, not {length}"
      :wrong_byte_count(count) => "{count} bytes is neither 3 nor 4 for each of the photo's pixels"
      :no_room_for_size(length) =>
        "a placeholder that keeps its size needs {min_length_with_size} characters, not {length}"
    }
  }
}

// Why a string that draws couldn't be made into an inline picture.
pub type BadInlineRequest =
  | allowance_too_small(Int)  // This is less than min_allowance.
  | no_shape                  // None was given, and the string holds no size.

BadInlineRequest is Shown {
  fn text(self) -> Text {
    match self {
      :allowance_too_small(allowance) =>
        "an inline picture needs {min_allowance} characters, not {allowance}"
      :no_shape => "the placeholder holds no size, so an inline picture needs a shape"
    }
  }
}

pub data Options {
  // The red, green and blue that show through a transparent photo.
  background: [u8; 3] = [255, 255, 255],
  // How many times the search goes over the picture. More is slower, and gains little past 8.
  rounds: u16 = 8,
  // Whether the string also holds the photo's width and height, which takes 7 of its characters.
  // Decoders from before this option refuse such a string.
  keep_size: Bool = false,
  // Whether a plain backdrop in the background's color draws as exactly that color, be it opaque or
  // transparent. Pure white and black don't need it. Decoders from before this option refuse such a
  // string.
  keep_background: Bool = false,
}

// Returns a string of at most max_length characters, all from A-Z, a-z, 0-9, - and _. About 200
// makes most products recognizable. The same arguments always give the same string.
//
// The pixels are rows from the top down, with no padding. Each pixel has a red, a green and a blue
// byte, and either all or none of them have a fourth for alpha, which isn't premultiplied.
export fn encode(
  pixels: [u8],
  width: Int,
  height: Int,
  max_length: Int,
  options: Options = Options {},
) -> Text fails BadRequest | BadSize {
  claim if succeeds { result.size <= max_length }
  claim if succeeds { bits.is_safe(result.bytes) }
  claim if succeeds { format.read(result) succeeds }
  claim if succeeds {
    size_of(result) == if options.keep_size { some(Dimensions { width, height }) } else { none }
  }

  // A string only keeps a background if that was asked for, and then it's exactly that color.
  claim if succeeds and format.read(result).picture.kept_background() is some(color) {
    options.keep_background and color == options.background
  }

  // From 64 characters up, no product takes a plain backdrop's color out of the palette.
  claim if succeeds and max_length >= 64 {
    shown = Photo {
      pixels,
      width,
      height,
      channels: if pixels.size == 3 * width * height { 3 } else { 4 },
    }

    every color in (if options.keep_background {
      [options.background]
    } else {
      [[255; 3], [0; 3]]
    }) {
      if backdrop.is_plain(color, shown, options.background) {
        format.read(result).picture.palette.has(color)
      }
    }
  }

  claim succeeds
    == (max_length >= (if options.keep_size { 14 } else { 7 })
      and 1 <= width <= 1 << 20
      and 1 <= height <= 1 << 20
      and (pixels.size == 3 * width * height or pixels.size == 4 * width * height))

  (columns, rows) = sides(width, height)
  if options.keep_size and max_length < min_length_with_size {
    fail BadRequest.no_room_for_size(max_length)
  }

  if max_length < min_length { fail BadRequest.length_too_short(max_length) }
  channels = if pixels.size == 3 * columns * rows { 3 } else { 4 }
  if pixels.size != channels * columns * rows { fail BadRequest.wrong_byte_count(pixels.size) }

  photo = Photo { pixels, width: columns, height: rows, channels }
  picture_length = if options.keep_size { max_length - format.size_length } else { max_length }
  var draft = start.first_draft(photo, options.background, picture_length, options.keep_background)
  search.improve(edit draft, options.rounds)
  draft.text(if options.keep_size { Shape { width: columns, height: rows } } else { none })
}

// Draws a string, stretched to the size that's given. Returns rows from the top down, with a red,
// green, blue and alpha byte for each pixel, as a canvas's ImageData has. Every pixel is opaque.
export fn draw(text: Str, width: Int, height: Int) -> List<u8> fails Damaged | BadSize {
  claim never panics
  claim terminates
  claim if succeeds { result.size == 4 * width * height }
  claim if succeeds {
    decoder.is_drawing(result, format.read(text).picture, width, height)
  }

  claim succeeds
    == (1 <= width <= 1 << 20 and 1 <= height <= 1 << 20 and format.read(text) succeeds)

  (columns, rows) = sides(width, height)
  decoder.draw(format.read(text).picture, columns, rows)
}

// Returns the size of a string's photo, or none if it was encoded without keep_size.
export fn size_of(text: Str) -> Dimensions? fails Damaged {
  claim never panics
  claim terminates
  claim succeeds == (format.read(text) succeeds)

  size = try format.read(text).photo_size
  Dimensions { width: size.width, height: size.height }
}

// Returns `data:image/png;base64,` and a PNG, in at most `allowance` characters, for an image's
// `src` or a style's `url()`. The same arguments always give the same answer.
//
// The PNG is a small drawing for the browser to enlarge, in the shape that's given, or else in the
// size that the string holds. It's as large as the allowance permits, but its long side is at most
// 128 pixels, and at most the shape's.
export fn inline_picture(text: Str, allowance: Int, shape: Dimensions? = none) -> Text
    fails Damaged | BadSize | BadInlineRequest {
  claim never panics
  claim terminates
  claim if succeeds { result.size <= allowance }
  claim succeeds
    == (allowance >= 128
      and format.read(text) succeeds
      and if shape is some(given) {
        1 <= given.width <= 1 << 20 and 1 <= given.height <= 1 << 20
      } else {
        format.read(text).photo_size is not none
      })

  contents = format.read(text)
  if allowance < min_allowance { fail BadInlineRequest.allowance_too_small(allowance) }
  data_url.fitted(contents.picture, chosen_shape(shape, contents.photo_size), allowance)
}

fn chosen_shape(given: Dimensions?, photo_size: Shape?) -> Shape fails BadSize | BadInlineRequest {
  shape = given else return photo_size else fail BadInlineRequest.no_shape
  (width, height) = sides(shape.width, shape.height)
  Shape { width, height }
}

fn sides(width: Int, height: Int) -> (Side, Side) fails BadSize {
  columns = Side.of(width) else fail BadSize { width, height }
  rows = Side.of(height) else fail BadSize { width, height }
  (columns, rows)
}
