// Writes the download that a plan describes. download.stet gives the format.
//
// Each instruction is written as one instruction, whatever it has become. That keeps the targets of
// jumps right, and keeps each failure in its place.

import ./buffer { Buffer }
import ./download { Opcode }
import ./names { Index, Names }
import ./plan { Dispatch, Plan }
import ./program { ClassId, Method, Program, fetch_count }
import ./words { Word }

// How many of the virtual calls in the kept methods have become each kind of call.
pub data CallCounts { direct: Size, virtual: Size, missing: Size }

pub data Summary { size: Size, classes: Size, methods: Size, calls: CallCounts }

// A download is passed on in pieces of about this size, while they're still in the cache.
const flush_size = 256 * 1024

type Writer {
  out: Buffer,
  flushed: Size = 0,
  site_count: Int = 0,
  names: Names = Names.new(),  // those that have been spelled out
  name_index: Index,
  class_names: List<u32>,  // the number of each class's name, or 0 if it hasn't been written
  calls: List<u64>,  // for each dispatch, its bytes, with their count in the top byte
  opcode_counts: [Int; 32] = [0; 32],  // for what virtual calls have become
}

pub simd fn write<E>(program: Program, plan: Plan, add: fn([u8]) fails E) -> Summary fails E {
  (classes, ids) = (plan.classes.ids[..], plan.methods.ids[..])
  var writer = Writer {
    out: Buffer.new(min(64 * ids.size, flush_size + flush_size / 8)),
    name_index: Index.new(ids.size / 2),
    class_names: List.filled(program.class_count(), 0),
    calls: plan.dispatches.map(dispatch => encode_call(plan, dispatch)),
  }

  writer.out.put(download.magic)
  writer.put_number(classes.size)
  writer.put_number(ids.size)
  for number, id in classes {
    writer.put_class_name(program, id)
    writer.put_number(program.class(id).field_count)
    writer.put_number(plan.tables[number].size)
    for method in plan.tables[number] { writer.put_number(plan.methods.number(method)) }
    if writer.out.size >= flush_size { writer.flush(add) }
  }

  var methods = List<Method>(), names = List<Word>()
  for batch in ids.chunks(fetch_count) {
    program.fetch(batch, edit methods)
    fetch_names(methods, edit names)
    for i, method in methods { writer.put_method(program, plan, method, names[i]) }
    if writer.out.size >= flush_size { writer.flush(add) }
  }

  writer.flush(add)
  calls = CallCounts {
    direct: writer.opcode_counts[Int(Opcode.call_direct)],
    virtual: writer.opcode_counts[Int(Opcode.call_virtual)],
    missing: writer.opcode_counts[Int(Opcode.call_missing)],
  }

  Summary { size: writer.flushed, classes: classes.size, methods: ids.size, calls }
}

// A call may be made in many places, so its opcode and operand are encoded just once.
inline fn encode_call(plan: Plan, dispatch: Dispatch) -> u64 {
  (opcode, operand) = match dispatch {
    :missing => return u64(Int(Opcode.call_missing)) | (1 << 56)
    :direct(callee) => (Opcode.call_direct, plan.methods.number(callee))
    :virtual(slot) => (Opcode.call_virtual, slot)
  }

  (bytes, size) = buffer.packed_number(operand)
  u64(Int(opcode)) | (bytes << 8) | (u64(size + 1) << 56)
}

inline fn fetch_names(methods: [Method], edit names: List<Word>) {
  from methods

  for method in methods {
    method.piece.method_names.prefetch(method.index)
    method.piece.methods.prefetch(method.index)
  }

  names.clear()
  for method in methods {
    name = method.name()
    name.text.prefetch(name.at)
    name.text.prefetch(name.at + 31)
    names.push(name)
  }
}

fn Writer.flush<E>(edit self, add: fn([u8]) fails E) fails E {
  add(@out.contents())
  @flushed += @out.size
  @out.clear()
}

const no_text = words.padded("")

inline fn Writer.put_method(edit self, program: Program, plan: Plan, method: Method, name: Word) {
  if method.owner() is some(class) {
    @put_class_name(program, class)
  } else {
    _ = @put_name(Word { text: no_text, at: 0, size: 0 })
  }

  _ = @put_name(name)
  body = method.body()
  body.each_part(part => match part {
    :code(start, size) => @out.put_short(body.bytes, start, size)
    :create(class) => put_instruction(edit @out, :create, plan.classes.number(class))
    :plain_call(callee) => put_instruction(edit @out, :call_plain, plan.methods.number(callee))
    :virtual_call(selector) => if plan.sites is some(sites) {
      call = @calls[sites[@site_count]]
      @site_count += 1
      @out.put_packed(call, Int(call >> 56))
      @opcode_counts[Int(u8.wrap(call))] += 1
    } else {
      put_instruction(edit @out, :call_virtual, selector.slot)
      @opcode_counts[Int(Opcode.call_virtual)] += 1
    }
  })
}

inline fn Writer.put_class_name(edit self, program: Program, class: ClassId) {
  number = @class_names[Int(class)]
  if number != 0 { return @put_number(number) }
  @class_names[Int(class)] = @put_name(program.class_name(class))
}

// Returns the name's number, counting from 1.
inline fn Writer.put_name(edit self, name: Word) -> u32 {
  hash = name.hash()
  if @name_index.find(hash, i => @names.get(i).is_same(name)) is some(i) {
    @put_number(i + 1)
    return i + 1
  }

  @name_index.add(hash, u32(@names.count()))
  @names.add(name)
  @out.put_byte(0)
  @put_number(name.size)
  name.put(edit @out)
  u32(@names.count())
}

inline fn put_instruction(edit out: Buffer, opcode: Opcode, operand: u32) {
  out.put_byte(u8(Int(opcode)))
  out.put_number(operand)
}

inline fn Writer.put_number(edit self, number: Size) { @out.put_number(u64(number)) }
