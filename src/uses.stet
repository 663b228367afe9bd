// Lists each thing that a client's methods use just once, and says which one each gap stands for.
//
// The kinds of gap follow each other at random, and about half are new. A wrong guess costs the
// processor more than all the work on a gap, so every gap takes the same steps, with no branch.

import ./body { Kind, Use, group_size, uses_in }
import ./program { ClassId, Method, MethodId, Program }
import ./stretches { Chooser }

data Met { cell: Int, use: Use }

// A range of the cells, which is empty until its group is first met.
data Row { start: u32 = 0, size: u32 = 0 }

// Each group of uses gets a row of cells when it's first met, with a cell for each member.
type Cells {
  rows: [List<Row>; 4] = [[], [], [], []],        // by kind, and then by group
  wide: Map<Use, Size> = Map(),                   // for the slots that are past the end of a row
  ordinals: List<u32> = [],                       // a use's position in `all` plus 1, or else 0
  owners: ProofOnly<List<Use>> = proof_only([]),  // the use that each cell is for
}

// No two uses share a cell.
spec fn Cells.are_apart(self) -> Bool {
  @owners.size == @ordinals.size
    and (every use, cell in @wide { @owners.get(cell) == use })
    and every use: Use {
      if @rows[Int(use.kind)].get(use.group) is some(row) and use.member < row.size {
        @owners.get(row.start + use.member) == use
      }
    }
}

spec fn Cells.point_into(self, all: [Use]) -> Bool {
  every cell, ordinal in @ordinals {
    ordinal == 0 or (ordinal <= all.size and @owners.get(cell) == all[ordinal - 1])
  }
}

spec fn Cells.fit(self, program: Program) -> Bool {
  every use in @owners { program.has_slot_for(use) }
}

pub type Uses {
  pub readonly all: List<Use> = [],  // in the order that they were found
  pub readonly gaps: List<u32> = [],  // for each gap that was read, its position in `all`
  pub readonly seen: ProofOnly<List<Use>> = proof_only([]),  // what each of those gaps has
  cells: Cells,
  met: List<Met> = [],
  chooser: Chooser = Chooser.new(),
}
  // Each gap leads to its own use, and nothing else is listed.
  claim @gaps.size == @seen.size and every i, position in @gaps { @all.get(position) == @seen[i] }
  claim every use in @all { @seen.has(use) }
  claim @cells.are_apart() and @cells.point_into(@all)

// No call asks for a slot that's past the end of its class's table.
pub spec fn Uses.fit(self, program: Program) -> Bool {
  @cells.fit(program) and every use in @seen { program.has_slot_for(use) }
}

pub fn Uses.new(program: Program) -> Uses {
  claim result.seen == [] and result.all == [] and result.fit(program)

  var cells = Cells {}
  for kind in Kind.all {
    group_count = match kind {
      :nothing => 1
      :create => program.class_count().ceil_div(group_size)
      :plain_call => program.method_count().ceil_div(group_size)
      :virtual_call => program.class_count()
    }

    cells.rows[Int(kind)] = List.filled(group_count, Row {})
  }

  Uses { cells }
}

pub spec fn uses_of(methods: [Method], settings: [Bool]) -> [Use] {
  methods.flat_map(method => uses_in(method.packed(settings)))
}

// This finds all the cells first, so that their cache misses overlap.
pub fn Uses.read(edit self, program: Program, methods: [Method]) {
  proved require @fit(program)
  claim @seen == old @seen + uses_of(methods, program.settings())
    and (old @all).is_prefix_of(@all)
    and @fit(program)

  @cells.find_all(program, methods, edit @met, edit @chooser, proof_only(@all))
  spec seen = @seen + uses_of(methods, program.settings())

  var count = @all.size
  first_gap = @gaps.size
  @all.grow_by(@met.size, Use { kind: :nothing, group: 0, member: 0 })
  @gaps.grow_by(@met.size, 0)
  for i, gap in @met {
    invariant old @all.size <= count <= old @all.size + i and (old @all).is_prefix_of(@all)
    invariant every cell, known in @cells.ordinals {
      known == 0 or (known <= count and @cells.owners[cell] == @all[known - 1])
    }

    invariant every k in 0..first_gap + i { @gaps[k] < count and @all[@gaps[k]] == seen[k] }
    invariant every k in 0..count { seen.has(@all[k]) }

    prove seen[first_gap + i] == gap.use
    known = @cells.ordinals[gap.cell]
    @all[count] = gap.use
    count += Int(known == 0)
    ordinal = known | (u32(count) & (0 -% u32(Int(known == 0))))
    prove ordinal == if known == 0 { count } else { known }
    @cells.ordinals[gap.cell] = ordinal
    @gaps[first_gap + i] = ordinal - 1
  }

  @all.truncate(count)
  @seen = proof_only(seen)
}

// Replaces `met` with the methods' uses, each with its cell.
inline fn Cells.find_all(
  edit self,
  program: Program,
  methods: [Method],
  edit met: List<Met>,
  edit chooser: Chooser,
  all: ProofOnly<List<Use>>,
) {
  proved require @are_apart() and @fit(program) and @point_into(all)
  claim @are_apart() and @fit(program) and @point_into(all)
  claim met.map(gap => gap.use) == uses_of(methods, program.settings())
    and every gap in met { @owners.get(gap.cell) == gap.use }

  met.clear()
  for i, method in methods {
    invariant met.map(gap => gap.use) == uses_of(methods[..i], program.settings())

    method.choose(program.settings(), edit chooser)
    var body = method.body(chooser)
    while body.next_gap() is some(use) {
      invariant @are_apart()
        and @fit(program)
        and @point_into(all)
        and every gap in met { @owners.get(gap.cell) == gap.use }
      invariant met.map(gap => gap.use) + uses_in(body.rest())
        == uses_of(methods[..i + 1], program.settings())

      cell = @find(program, use)
      @ordinals.prefetch(cell)
      met.push(Met { cell, use })
    }
  }
}

// The cells that there were are the same, and any new ones are empty.
spec fn Cells.extends(self, before: Cells) -> Bool {
  before.owners.is_prefix_of(@owners)
    and before.ordinals.is_prefix_of(@ordinals)
    and every cell in before.ordinals.size..@ordinals.size { @ordinals[cell] == 0 }
}

inline fn Cells.find(edit self, program: Program, use: Use) -> Int {
  proved require @are_apart() and @fit(program)
  claim @are_apart() and @fit(program) and @extends(old self) and @owners.get(result) == use

  if use.member >= group_size { return @find_wide(program, use) }

  var row = @rows[Int(use.kind)][use.group]
  if use.member >= row.size { row = @add_row(program, use) }
  Int(row.start) + use.member
}

inline fn Cells.add_row(edit self, program: Program, use: Use) -> Row {
  proved require @are_apart() and @fit(program) and use.member < group_size
  claim @are_apart()
    and @fit(program)
    and @extends(old self)
    and @owners.get(result.start + use.member) == use

  row = Row { start: u32(@ordinals.size), size: member_count(program, use) }
  check_slot(program, use)
  @rows[Int(use.kind)][use.group] = row
  @ordinals.grow_by(row.size, 0)
  @owners = proof_only(
    @owners + range_list(0, row.size).map(member => Use { ..use, member: u32(member % group_size) })
  )
  row
}

// Whole rows for classes with huge tables would be nearly empty, and could take gigabytes.
fn Cells.find_wide(edit self, program: Program, use: Use) -> Size {
  proved require @are_apart() and @fit(program)
  claim @are_apart() and @fit(program) and @extends(old self) and @owners.get(result) == use

  check_slot(program, use)
  cell = copy @wide.get_or_insert(use, @ordinals.size)
  @owners = proof_only(if cell == @ordinals.size { @owners + [use] } else { @owners })
  @ordinals.grow_to(cell + 1, 0)
  cell
}

inline fn check_slot(program: Program, use: Use) {
  claim program.has_slot_for(use)

  if use.kind is :virtual_call and use.member >= program.class(ClassId(use.group)).slot_count {
    panic("a call's slot is in its class's table")
  }
}

inline fn member_count(program: Program, use: Use) -> u32 {
  if use.kind is not :virtual_call { return group_size }
  min(program.class(ClassId(use.group)).slot_count, group_size)
}

// Drops what's only needed to read more.
pub fn Uses.finish(edit self) {
  @cells = Cells {}
  @met = []
  @chooser = Chooser.new()
}

pub proof fn add_up(program: Program, ids: [MethodId], next: Int, methods: [Method]) {
  require 0 <= next, next + methods.size <= ids.size
  require every i, method in methods {
    method.packed(program.settings()) == program.packed(ids[next + i])
  }

  claim program.uses_of(ids[..next + methods.size])
    == program.uses_of(ids[..next]) + uses_of(methods, program.settings())
}
