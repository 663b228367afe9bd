// Lists each thing that a client's methods use just once, and says which one each gap stands for.
//
// The kinds of gap follow each other at random, and about half are new. A wrong guess costs the
// processor more than all the work on a gap, so every gap takes the same steps, with no branch.

import ./body { Kind, Use, group_size }
import ./program { ClassId, Method, Program, Selector }

data Met { cell: Int, use: Use }

// Each group of uses gets a row of cells when it's first met, with a cell for each member.
pub type Uses {
  pub readonly all: List<Use> = [],         // in the order that they were found
  pub readonly gaps: List<u32> = [],        // for each gap that was read, its position in `all`
  first_rows: [Size; 4],                    // by kind
  row_starts: List<Size>,                   // 0 if there's no row yet
  cells: List<u32> = [0],                   // a use's position in `all` plus 1, or else 0
  wide_cells: Map<Selector, Size> = Map(),  // for the slots that are past the end of a row
  met: List<Met> = [],
}

pub fn Uses.new(program: Program) -> Uses {
  var first_rows: [Size; 4] = [0; 4], row_count = 0
  for kind in Kind.all {
    first_rows[Int(kind)] = row_count
    row_count += match kind {
      :nothing => 1
      :create => program.class_count().ceil_div(group_size)
      :plain_call => program.method_count().ceil_div(group_size)
      :virtual_call => program.class_count()
    }
  }

  Uses { first_rows, row_starts: List.filled(row_count, 0) }
}

// This finds all the cells first, so that their cache misses overlap.
pub fn Uses.read(edit self, program: Program, methods: [Method]) {
  var met = @met.take()
  met.clear()
  for method in methods {
    var body = method.body()
    while body.next_gap() is some(use) {
      cell = @find_cell(program, use)
      @cells.prefetch(cell)
      met.push(Met { cell, use })
    }
  }

  var count = @all.size
  first_gap = @gaps.size
  @all.grow_by(met.size, Use { kind: :nothing, group: 0, member: 0 })
  @gaps.grow_by(met.size, 0)
  for i, gap in met {
    known = @cells[gap.cell]
    @all[count] = gap.use
    count += Int(known == 0)
    number = known | (u32(count) & (0 -% u32(Int(known == 0))))
    @cells[gap.cell] = number
    @gaps[first_gap + i] = number - 1
  }

  @all.truncate(count)
  @met = met
}

inline fn Uses.find_cell(edit self, program: Program, use: Use) -> Int {
  if use.member >= group_size { return @find_wide_cell(use.selector()) }

  row = @first_rows[Int(use.kind)] + use.group
  if @row_starts[row] == 0 {
    @row_starts[row] = @cells.size
    @cells.grow_by(member_count(program, use), 0)
  }

  @row_starts[row] + use.member
}

// Whole rows for classes with huge tables would be nearly empty, and could take gigabytes.
fn Uses.find_wide_cell(edit self, selector: Selector) -> Size {
  cell = copy @wide_cells.get_or_insert(selector, @cells.size)
  @cells.grow_to(cell + 1, 0)
  cell
}

fn member_count(program: Program, use: Use) -> Size {
  if use.kind is not :virtual_call { return group_size }
  min(Int(program.class(ClassId(use.group)).slot_count), group_size)
}

// Drops what's only needed to read more.
pub fn Uses.finish(edit self) {
  @row_starts = []
  @cells = []
  @wide_cells = Map()
  @met = []
}
