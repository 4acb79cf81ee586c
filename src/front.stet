// The edges that a sweep is partway along, in order from the bottom up.
//
// The sweep visits vertices by x and then y, as if its line leaned very slightly backward. So an
// upright edge is like a steep one, and what's to its left is above it.

import ./geometry { Line, Point }

// An edge that starts at its lesser end, and the caller's number for it.
pub data Strand { id: Int, edge: Line }

// The ids of the nearest strands that pass a vertex on each side.
pub data Neighbors { below: Int?, above: Int? }

pub type BlockSize = Int where 1 <= it <= 256

// The strands are kept in blocks, so that a change moves few of them. A block has up to twice
// `block_size`, and is only empty if it's the only one.
pub type Front { blocks: List<List<Strand>>, block_size: BlockSize } where blocks.size >= 1

pub fn Front.new(block_size: BlockSize = 256) -> Front { Front { blocks: [[]], block_size } }

// Moves on to the next vertex, and replaces the strands that end there with those that start there,
// which come from the bottom up. The edges have to meet only at their ends.
pub fn Front.advance(edit self, vertex: Point, starting: [Strand]) -> Neighbors {
  claim every limit: Int {
    if (old self).has_ids_below(limit) and have_ids_below(starting, limit) {
      @has_ids_below(limit)
        and (if result.below is some(id) { 0 <= id < limit })
        and if result.above is some(id) { 0 <= id < limit }
    }
  }

  index = @gather_around(vertex)
  edit block = @blocks[index]
  start = block.partition_point(strand => strand.passes_below(vertex))
  end = start + block[start..].partition_point(strand => not strand.passes_above(vertex))
  neighbors = Neighbors { below: block.get(start - 1)?.id, above: block.get(end)?.id }
  block.replace_range(start, end, starting)
  @split(index)
  neighbors
}

// Joins blocks until one has the vertex's neighbors and all that's between, and returns its index.
fn Front.gather_around(edit self, vertex: Point) -> Int {
  claim 0 <= result < @blocks.size
  claim every limit: Int {
    if (old self).has_ids_below(limit) { @has_ids_below(limit) }
  }

  index = @blocks[1..].partition_point(block => block.first()?.passes_below(vertex) == true)
  while index + 1 < @blocks.size and @blocks[index].last()?.passes_above(vertex) != true {
    next = @blocks.remove(index + 1)
    @blocks[index].append(next)
  }

  index
}

fn Front.split(edit self, index: Int) {
  proved require 0 <= index < @blocks.size
  claim every limit: Int {
    if (old self).has_ids_below(limit) { @has_ids_below(limit) }
  }

  while @blocks[index].size > 2 * @block_size {
    decreases @blocks[index].size

    top = @blocks[index].split_off(@blocks[index].size - @block_size)
    @blocks.insert(index + 1, top)
  }
}

fn Strand.passes_below(self, vertex: Point) -> Bool { @edge.side_of(vertex) > 0 }

fn Strand.passes_above(self, vertex: Point) -> Bool { @edge.side_of(vertex) < 0 }

// Claims are written in the terms below.

pub spec fn Front.has_ids_below(self, limit: Int) -> Bool {
  every block in @blocks { have_ids_below(block, limit) }
}

pub spec fn have_ids_below(strands: [Strand], limit: Int) -> Bool {
  every strand in strands { 0 <= strand.id < limit }
}
