// A made-up product photo of any size: a teal mug of coffee with a yellow badge, in a studio.

type Rgb = [F64; 3]

// Returns rows of red, green and blue bytes.
pub fn photo(width: Int, height: Int) -> List<u8> {
  var pixels = List<u8>()
  for row in 0..height {
    for column in 0..width {
      color = color_at(F64(2 * column - width) / F64(height), F64(2 * row - height) / F64(height))
      for value in color { pixels.push(u8(value.to_int_clamped(0, 255))) }
    }
  }

  pixels
}

// The origin is the middle of the photo, and y runs from -1 to 1.
fn color_at(x: F64, y: F64) -> Rgb {
  across = (x + 0.15) / 0.55
  light = 1.05 - 0.3 * (across + 0.4).powi(2)
  mouth = oval(x + 0.15, y + 0.55, 0.55, 0.16)
  if mouth < 0.75 { return [70.0, 40.0, 25.0] }
  if mouth < 1.0 { return [235.0, 230.0, 220.0] }
  if oval(x + 0.2, y - 0.12, 0.22, 0.22) < 1.0 { return lit([245.0, 195.0, 50.0], light) }

  is_body = across.abs() < 1.0 and -0.55 < y < 0.55 + 0.16 * (1.0 - across * across).sqrt()
  if is_body { return lit([20.0, 150.0, 160.0], light) }
  if x > 0.0 and 0.4 < oval(x - 0.42, y, 0.4, 0.42) < 1.0 {
    return lit([20.0, 150.0, 160.0], 0.8 - 0.4 * y)
  }

  shadow = 0.45 * (-oval(x - 0.05, y - 0.65, 0.7, 0.16)).exp()
  lit([248.0, 246.0, 242.0], 0.98 - 0.02 * y - shadow)
}

// Below 1 inside an oval around the origin.
fn oval(x: F64, y: F64, half_width: F64, half_height: F64) -> F64 {
  (x / half_width).powi(2) + (y / half_height).powi(2)
}

fn lit(color: Rgb, light: F64) -> Rgb { [color[0] * light, color[1] * light, color[2] * light] }
