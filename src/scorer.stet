// Keeps the error of each of a picture's triangles, so that a move is judged by redrawing only the
// triangles that it affects.

import ./memo { Memo }
import ./mesh { Mesh, Patch }
import ./picture { Color, Move, Picture }
import ./raster { Canvas }
import ./thumbnail { Thumbnail }

pub type Scorer {
  pub readonly thumbnail: Thumbnail,
  pub readonly mesh: Mesh,
  pub readonly errors: List<Int>,  // One for each of the mesh's slots.
  canvas: Canvas,
  palette: List<Color>,
  memo: Memo,
  // What the last move that was scored would change.
  patch: Patch = Patch.new(),
  added_errors: List<Int> = [],
  new_palette: List<Color> = [],
}

pub fn Scorer.new(picture: Picture, take thumbnail: Thumbnail) -> Scorer {
  canvas = Canvas.new(picture.grid, thumbnail.width, thumbnail.height)
  mesh = Mesh.of(picture)
  errors = mesh.triangles.map(triangle => thumbnail.error_in(canvas, triangle, picture.palette))
  Scorer {
    thumbnail,
    mesh,
    errors,
    canvas,
    palette: picture.palette,
    memo: Memo.new(mesh.triangles.size),
  }
}

// How much a move would lower the error, if that's more than `to_beat`. It stops drawing as soon as
// it can't be. The picture has to allow the move.
pub fn Scorer.gain(edit self, move: Move, to_beat: Int) -> Int? {
  claim if result is some(gain) { gain > to_beat }

  @new_palette.clear()
  @new_palette.extend(@palette)
  @patch.clear()
  match move {
    :add(point) => @mesh.plan_insertion(point, edit @patch)
    :remove(point) => @mesh.plan_removal(point, edit @patch)
    :relocate(from, to) => {
      @mesh.plan_removal(from, edit @patch)
      @mesh.plan_insertion(to, edit @patch)
    }
    :recolor(point) => @mesh.plan_recoloring(point, edit @patch)
    :remix(shade, color) => {
      @new_palette[shade] = color
      @mesh.plan_redrawing(shade, edit @patch)
    }
  }

  var gain = @patch.removed.sum(slot => @errors[slot])
  @added_errors.clear()
  for triangle in @patch.added {
    error = @memo.get_or_compute(
      triangle,
      @new_palette,
      () => @thumbnail.error_in(@canvas, triangle, @new_palette),
    )
    gain -= error
    if gain <= to_beat { break }
    @added_errors.push(error)
  }

  if gain > to_beat { gain } else { none }
}

// Makes the move that was last scored, for which `gain` has to have returned a number.
pub fn Scorer.keep(edit self) {
  @mesh.apply(@patch)
  @patch.splice(edit @errors, @added_errors)
  swap(edit @palette, edit @new_palette)
}
