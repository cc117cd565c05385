import random
import ./picture { Grid }
import ./samples { noisy_thumbnail }

// With more edges than slots, they push each other out, both within a batch and between them.
test "a remembered edge has the moments of a new one" {
  grid = Grid { across: 7, down: 7 }
  var sums = EdgeSums.new(MomentTable.new(grid, noisy_thumbnail(grid, 1))), rng = random.new(1)
  for _ in 0..4 {
    var pairs = List<(u32, u32)>()
    for _ in 0..slots {
      (from, to) = (grid.point_at(rng.below(64), 0), grid.point_at(rng.below(64), 0))
      edge = u32((from.rank() << 16) | to.rank())
      fresh = sums.take_registers(1)
      sums.ask(edge, fresh)
      pairs.push((fresh, sums.register_of(edge)))
    }

    sums.finish_batch()
    for (fresh, remembered) in pairs { expect sums.registers[fresh] == sums.registers[remembered] }
  }
}
