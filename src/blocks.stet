// Follows how the `when` blocks of a method nest.

import ./words { Line, Mistake, Word }

pub type BlockLine = when(switch: Word) | otherwise | end

// None of these words is reserved, but an assignment or a label never looks like such a line.
pub fn block_line(first: Word, take rest: Line) -> BlockLine? {
  from rest

  if rest.left == 1 and first.bytes() == "when" { return :when(rest.word()) }
  if rest.left == 0 and first.bytes() == "otherwise" { return :otherwise }
  if rest.left == 0 and first.bytes() == "end" { :end } else { none }
}

// One part of a block, by how many blocks it's in and the offset of its `when` or `otherwise`. The
// code outside every block has 0 for both.
pub data Part { depth: Size = 0, start: Size = 0 }

// The offsets of the `when`, and of the line that began the part that has been reached.
data Block { at: Size, start: Size }

// The blocks that are open, from the outermost in.
pub type Blocks { open: List<Block> = [] }

pub fn Blocks.new() -> Blocks { Blocks {} }

pub fn Blocks.follow(edit self, line: BlockLine, at: Size) fails Mistake {
  match line {
    :when(_) => @open.push(Block { at, start: at })
    :otherwise => {
      edit block = @open.last() else fail Mistake { at, message: "this 'otherwise' is in no block" }
      if block.start != block.at {
        fail Mistake { at, message: "this block already has an 'otherwise'" }
      }

      block.start = at
    }
    :end => if @open.pop() is none { fail Mistake { at, message: "there's no block to end" } }
  }
}

pub inline fn Blocks.part(self) -> Part {
  Part { depth: @open.size, start: @open.last()?.start else 0 }
}

pub inline fn Blocks.is_in(self, part: Part) -> Bool {
  part.depth == 0 or @open.get(part.depth - 1)?.start == part.start
}

pub inline fn Blocks.check_closed(self) fails Mistake {
  if @open.first() is some(block) {
    fail Mistake { at: block.at, message: "this block has no 'end'" }
  }
}
