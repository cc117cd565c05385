// Keeps the error of each of a picture's triangles, so that a move is judged by redrawing only the
// triangles that it affects.

import ./corner { Face }
import ./mesh { Mesh, Patch }
import ./picture { Color, Grid, Move, Picture }
import ./raster { Canvas }
import ./thumbnail { Thumbnail }

pub type Scorer {
  pub readonly thumbnail: Thumbnail,
  pub readonly mesh: Mesh,
  pub readonly errors: List<Int>,  // One for each of the mesh's slots.
  pub readonly faces: List<Face>,  // Likewise.
  pub readonly grid: Grid,
  pub readonly palette: List<Color>,
  canvas: Canvas,
  // What the last move that was scored would change.
  pub readonly patch: Patch = Patch.new(),
  added_errors: List<Int> = [],
  new_palette: List<Color> = [],
}

pub fn Scorer.new(picture: Picture, take thumbnail: Thumbnail) -> Scorer {
  canvas = Canvas.new(picture.grid, thumbnail.width, thumbnail.height)
  mesh = Mesh.of(picture)
  errors = mesh.triangles.map(triangle => thumbnail.error_in(canvas, triangle, picture.palette))
  Scorer {
    thumbnail,
    mesh,
    errors,
    faces: mesh.triangles.map(triangle => corner.face_of(triangle, picture.palette)),
    grid: picture.grid,
    canvas,
    palette: picture.palette,
  }
}

// Draws one triangle, which needn't be in the mesh.
pub fn Scorer.error_of(self, face: Face) -> Int {
  @thumbnail.error_in(@canvas, corner.triangle_of(face), corner.palette_of(face, @palette[0]))
}

// How much a move would lower the error, if that's more than `to_beat`. It stops drawing as soon as
// it can't be. The picture has to allow the move.
pub fn Scorer.gain(edit self, move: Move, to_beat: Int) -> Int? {
  claim if result is some(gain) { gain > to_beat }

  @new_palette.clear()
  @new_palette.extend(@palette)
  @patch.clear()
  match move {
    :add(point) => @mesh.plan_insertion(point, edit @patch)
    :remove(point) => @mesh.plan_removal(point, edit @patch)
    :relocate(from, to) => {
      @mesh.plan_removal(from, edit @patch)
      @mesh.plan_insertion(to, edit @patch)
    }
    :recolor(point) => @mesh.plan_recoloring(point, edit @patch)
    :remix(shade, color) => {
      @new_palette[shade] = color
      @mesh.plan_redrawing(shade, edit @patch)
    }
  }

  var gain = @patch.removed.sum(slot => @errors[slot])
  @added_errors.clear()
  for triangle in @patch.added {
    error = @thumbnail.error_in(@canvas, triangle, @new_palette)
    gain -= error
    if gain <= to_beat { break }
    @added_errors.push(error)
  }

  if gain > to_beat { gain } else { none }
}

// Makes the move that was last scored, for which `gain` has to have returned a number.
pub fn Scorer.keep(edit self) {
  @mesh.apply(@patch)
  @patch.splice(edit @errors, @added_errors)
  swap(edit @palette, edit @new_palette)
  @patch.splice(edit @faces, @patch.added.map(triangle => corner.face_of(triangle, @palette)))
}
