// Collects the edges whose moments are wanted, and sums them in a batch. Each edge's moments go in
// a numbered register, which any number of triangles can then read.

import ./corner { Edge }
import ./moments { MomentTable, Moments, Task, Walker, lanes }

// The mesh's own edges are asked for again and again, so the first registers remember them.
const slot_bits = 11
const slots = 1 << slot_bits

// The next register takes the padding's writes, and the rest last for one batch.
const spare_register = slots

pub type EdgeSums {
  pub readonly table: MomentTable,
  pub readonly registers: List<Moments> = List.filled(spare_register + 1, [0; 16]),
  registers_used: u32 = spare_register + 1,
  known: [Known; slots] = [Known {}; slots],
  batch: u32 = 1,
  tasks: List<Task> = [],
  walker: Walker = Walker.new(),
}

// The edge that's in a register, and the last batch that needed it. Edge 0 has no length, so it's
// right that a blank register holds zeros.
data Known { edge: Edge = 0, batch: u32 = 0 }

pub fn EdgeSums.new(take table: MomentTable) -> EdgeSums { EdgeSums { table } }

// Returns the first of that many new registers. It's a multiple of the count, so that `|` can add
// a position among them.
pub inline fn EdgeSums.take_registers(edit self, count: u32) -> u32 {
  require count.is_power_of_two()

  first = (@registers_used + count - 1) & ~(count - 1)
  @registers_used = first + count
  first
}

// Asks for an edge's moments, in a register that was taken.
pub inline fn EdgeSums.ask(edit self, edge: Edge, register: u32) {
  @tasks.push(Task { edge, register })
}

// Asks for an edge that's likely to come up again, and returns its register.
pub inline fn EdgeSums.register_of(edit self, edge: Edge) -> u32 {
  slot = (edge *% 0x9e37_79b1) >> (32 - slot_bits)
  known = @known[slot]
  if (known.edge != edge) & (known.batch == @batch) {
    register = @take_registers(1)
    @ask(edge, register)
    return register
  }

  // Taking the task back is quicker than a branch, which would be hard to predict.
  @ask(edge, slot)
  @tasks.truncate(@tasks.size - Int(known.edge == edge))
  @known[slot] = Known { edge, batch: @batch }
  slot
}

// Fills the registers. They can be read until the next batch is finished.
pub simd fn EdgeSums.finish_batch(edit self) {
  @tasks.grow_to(@tasks.size.round_up(lanes), Task { edge: 0, register: spare_register })
  @registers.grow_to(max(@registers_used, @registers.size), [0; 16])
  for block in 0..@tasks.size / lanes {
    @table.sum_edges(@tasks.chunk(block, lanes), edit @registers, edit @walker)
  }

  @tasks.clear()
  @registers_used = spare_register + 1

  // If this wraps, an old register may seem to be in use, which does no harm.
  @batch +%= 1
}
