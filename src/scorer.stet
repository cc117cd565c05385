// Keeps the error of each of a picture's triangles, so that a move is judged by redrawing only the
// triangles that it affects.
//
// Only `keep` changes a scorer. It needs an Improvement, which only `judge` makes.

import ./corner { Face }
import ./mesh { Mesh, Patch }
import ./picture { Color, Grid, Move, Picture }
import ./raster { Canvas }
import ./thumbnail { Thumbnail }

pub type Scorer {
  pub readonly mesh: Mesh,
  pub readonly faces: List<Face>,  // One for each of the mesh's slots.
  pub readonly grid: Grid,
  pub readonly palette: List<Color>,
  // The errors that count, against the thumbnail as it is.
  pub readonly actual: Tally,
  // Those against the thumbnail without its backdrop's noise, which the search finds moves by.
  pub readonly clean: Tally,
  // Whether the two thumbnails differ. If not, drawing once gives both errors.
  has_noise: Bool,
  canvas: Canvas,
}

// There's an error for each of the mesh's slots.
pub type Tally { pub readonly thumbnail: Thumbnail, pub readonly errors: List<Int> }

// The triangles that a move would replace, and the palette that it would leave.
pub type Change { pub readonly patch: Patch, palette: List<Color> }

// How much a change would lower a tally's error, and the errors of the triangles that it adds.
data Score { gain: Int, errors: List<Int> }

// A change that lowers both errors.
pub type Improvement { pub readonly change: Change, actual: Score, clean: Score }
  claim @actual.gain > 0 and @clean.gain > 0

// How much it lowers the actual error.
pub fn Improvement.gain(self) -> Int { @actual.gain }

pub fn Scorer.new(picture: Picture, thumbnail: Thumbnail, clean_thumbnail: Thumbnail) -> Scorer {
  canvas = Canvas.new(picture.grid, thumbnail.width, thumbnail.height)
  mesh = Mesh.of(picture)
  has_noise = clean_thumbnail != thumbnail
  actual = Tally.of(thumbnail, canvas, mesh, picture.palette)
  clean = if has_noise { Tally.of(clean_thumbnail, canvas, mesh, picture.palette) } else { actual }
  Scorer {
    mesh,
    faces: mesh.triangles.map(triangle => corner.face_of(triangle, picture.palette)),
    grid: picture.grid,
    palette: picture.palette,
    actual,
    clean,
    has_noise,
    canvas,
  }
}

fn Tally.of(thumbnail: Thumbnail, canvas: Canvas, mesh: Mesh, palette: [Color]) -> Tally {
  errors = mesh.triangles.map(triangle => thumbnail.error_in(canvas, triangle, palette))
  Tally { thumbnail, errors }
}

// The picture has to allow the move.
pub fn Scorer.plan(self, move: Move) -> Change {
  var patch = Patch.new(), palette = copy @palette
  match move {
    :add(point) => @mesh.plan_insertion(point, edit patch)
    :remove(point) => @mesh.plan_removal(point, edit patch)
    :relocate(from, to) => {
      @mesh.plan_removal(from, edit patch)
      @mesh.plan_insertion(to, edit patch)
    }
    :recolor(point) => @mesh.plan_recoloring(point, edit patch)
    :remix(shade, color) => {
      palette[shade] = color
      @mesh.plan_redrawing(shade, edit patch)
    }
  }

  Change { patch, palette }
}

// Returns none unless the change lowers both errors.
pub fn Scorer.judge(self, take change: Change) -> Improvement? {
  clean = try @clean.score(@canvas, change, to_beat: 0)
  actual = if @has_noise { try @actual.score(@canvas, change, to_beat: 0) } else { clean }
  Improvement { change, actual, clean }
}

// Returns none unless the gain is more than `to_beat`, and stops drawing as soon as it can't be.
fn Tally.score(self, canvas: Canvas, change: Change, to_beat: Int) -> Score? {
  claim if result is some(score) { score.gain > to_beat }

  var gain = change.patch.removed.sum(slot => @errors[slot]), errors = List<Int>()
  errors.reserve_exact(change.patch.added.size)
  for triangle in change.patch.added {
    error = @thumbnail.error_in(canvas, triangle, change.palette)
    gain -= error
    if gain <= to_beat { break }
    errors.push(error)
  }

  if gain > to_beat { Score { gain, errors } } else { none }
}

// The improvement has to have been planned since the last one was kept.
pub fn Scorer.keep(edit self, take improvement: Improvement) {
  Improvement { change, actual, clean } = take improvement
  Change { patch, palette } = take change
  @mesh.apply(patch)
  patch.splice(edit @actual.errors, actual.errors)
  patch.splice(edit @clean.errors, clean.errors)
  patch.splice(edit @faces, patch.added.map(triangle => corner.face_of(triangle, palette)))
  @palette = palette
}

// How much a change would lower the clean error. It's negative for one that would raise it.
pub fn Scorer.clean_gain(self, change: Change) -> Int {
  score = @clean.score(@canvas, change, Int.min_value()) else panic("any gain beats that")
  score.gain
}

// Draws one triangle, which needn't be in the mesh.
pub fn Scorer.clean_error_of(self, face: Face) -> Int {
  @clean.thumbnail.error_in(@canvas, corner.triangle_of(face), corner.palette_of(face, @palette[0]))
}
