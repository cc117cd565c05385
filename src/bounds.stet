// Puts bounds on a triangle's error without drawing it. Before it's rounded, each channel is a
// plane, whose error is a polynomial in the triangle's moments. Rounding then moves each value by
// at most half a level.

import ./corner { Channel, Corner, shade_zero_mark }
import ./moments {
  Axis, Moments, count, lanes, sum_t, sum_tt, sum_x, sum_xt, sum_xx, sum_xy, sum_y, sum_yt, sum_yy,
}
import ./picture { Color }

// A drawn value is within this of the plane here: half a level, and a little for the ramp's steps
// and for the plane's own rounding.
const max_rounding: F32 = 0.505

// The polynomial's terms add up to at most four times its squares, and each is off by under 20 in
// 2^24. This is well over that share of the squares.
const max_float_loss: F32 = 1.0 / 65536.0

// The least and the most that some triangles' errors can be, as whole numbers. They're equal for a
// triangle of one color, which nothing rounds, and for one with no pixels.
pub data Bounds { lows: [F64; lanes], highs: [F64; lanes] }

// Takes each corner and each moment in a row of its own, with a triangle in each lane.
pub inline fn of(
  across: Axis,
  down: Axis,
  corners: [[Corner; lanes]; 3],
  shade_zero: Color,
  sums: [[i32; lanes]; 16],
) -> Bounds {
  var bounds = Bounds { lows: [0.0; lanes], highs: [0.0; lanes] }
  var flat_errors = [u32(0); lanes], lows = [F32(0); lanes], highs = [F32(0); lanes]
  for k in 0..lanes {
    (a, b, c) = (corners[0][k], corners[1][k], corners[2][k])
    (bx, by) = (x_of(b) - x_of(a), y_of(b) - y_of(a))
    (cx, cy) = (x_of(c) - x_of(a), y_of(c) - y_of(a))
    area = bx * cy - by * cx
    per_area = 1.0 / if area > 1.0 { area } else { 1.0 }
    per_column = per_area * (across.cells / across.pixels)
    per_row = per_area * (down.cells / down.pixels)

    // Floats would lose too much of the raw moments. So they're first measured from the pixel and
    // the color of the first corner, as u, v and d. That's exact, and leaves sums that fit.
    (column, right) = pixel_at(across, x_of(a))
    (row, below) = pixel_at(down, y_of(a))
    n = sums[count][k]
    u = sums[sum_x][k] -% column *% n
    v = sums[sum_y][k] -% row *% n
    uu = sums[sum_xx][k] -% column *% (sums[sum_x][k] +% u)
    uv = sums[sum_xy][k] -% column *% sums[sum_y][k] -% row *% u
    vv = sums[sum_yy][k] -% row *% (sums[sum_y][k] +% v)
    var dd = sums[sum_tt][k], squares = F32(0), products = F32(0), rounded = F32(0)
    for channel in 0..3 {
      base = brightness_of(a, channel, shade_zero)
      t = sums[sum_t + channel][k]
      d = t -% base *% n
      du = sums[sum_xt + channel][k] -% column *% t -% base *% u
      dv = sums[sum_yt + channel][k] -% row *% t -% base *% v
      dd -%= base *% (t +% d)

      // The plane is base + level + along_u * u + along_v * v.
      rise_b = brightness_of(b, channel, shade_zero) - base
      rise_c = brightness_of(c, channel, shade_zero) - base
      along_u = (F32(rise_b) * cy - F32(rise_c) * by) * per_column
      along_v = (F32(rise_c) * bx - F32(rise_b) * cx) * per_row
      level = along_u * right + along_v * below
      squares += level * level * F32(n) + along_u * along_u * F32(uu) + along_v * along_v * F32(vv)
      products += level * (along_u * F32(u) + along_v * F32(v) - F32(d))
        + along_u * (along_v * F32(uv) - F32(du))
        - along_v * F32(dv)
      rounded = if (rise_b | rise_c) != 0 { rounded + F32(n) } else { rounded }
    }

    flat_errors[k] = u32.wrap(dd)
    flat = F32(u32.wrap(dd))
    change = squares + 2.0 * products
    loss = if rounded > 0.0 { max_float_loss * (flat + squares) } else { 0.0 }

    // By the triangle inequality, rounding moves the error's root by at most its own length.
    slack = loss + 2.0 * max_rounding * (rounded * (flat + change + loss)).sqrt()
    lows[k] = (change - slack).floor()
    highs[k] = (change + slack + max_rounding * max_rounding * rounded).ceil()
  }

  for k in 0..lanes {
    low = F64(flat_errors[k]) + F64(lows[k])
    bounds.lows[k] = if low > 0.0 { low } else { 0.0 }
    bounds.highs[k] = F64(flat_errors[k]) + F64(highs[k])
  }

  bounds
}

// A pixel that touches one of the grid's lines, and how far its middle is past the line.
inline fn pixel_at(axis: Axis, line: F32) -> (i32, F32) {
  pixel = i32((line * (axis.pixels / axis.cells)).to_int_clamped(0, 255))
  (pixel, ((F32(pixel) + 0.5) * axis.cells - line * axis.pixels) * (1.0 / axis.cells))
}

// These read a corner as its own module does, but stay in 32-bit lanes.
inline fn x_of(corner: Corner) -> F32 { F32(i32((corner >> 16) & 63)) }

inline fn y_of(corner: Corner) -> F32 { F32(i32((corner >> 22) & 63)) }

inline fn brightness_of(corner: Corner, channel: Channel, shade_zero: Color) -> i32 {
  level = i32((corner >> (5 * channel)) & 31)
  if corner & shade_zero_mark != 0 { i32(shade_zero[channel]) } else { (level << 3) | (level >> 2) }
}
