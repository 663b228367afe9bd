// Numbers the classes or the methods that a client meets. It's indexed by id, so nothing is hashed.

import ./program { ClassId, MethodId }

pub trait Id { index(self) -> Size }

pub ClassId is Id {
  fn index(self) -> Size { Int(self) }
}

pub MethodId is Id {
  fn index(self) -> Size { Int(self) }
}

const page_size = 256

// Numbers ids in the order that they're added.
//
// `counts` has each id's number plus 1, or else 0, in pages. The ids that a client meets lie close
// together, so most pages are never needed, and share the first one, which stays all zeros.
pub type Numbering<T: Id + Plain + Equal> {
  pub readonly ids: List<T>,
  pages: List<u32>,
  counts: List<u32>,
}
  // No id has two numbers.
  claim every j in 0..@ids.size {
    every i in 0..j { @ids[i] != @ids[j] }
  }
  claim are_pages_apart(@pages, @counts)
  claim every n, id in @ids { count_at(@pages, @counts, id.index()) == n + 1 }
  claim every index in 0..@pages.size * page_size {
    count = count_at(@pages, @counts, index)
    count == 0 or (count <= @ids.size and @ids[count - 1].index() == index)
  }

spec fn are_pages_apart(pages: [u32], counts: [u32]) -> Bool {
  counts.size >= page_size
    and counts.size % page_size == 0
    and (every at in 0..page_size { counts[at] == 0 })
    and (every page in pages { page < counts.size / page_size })
    and (every i, a in pages {
      every j, b in pages { a != b or a == 0 or i == j }
    })
}

spec fn count_at(pages: [u32], counts: [u32], index: Int) -> Int {
  page = pages.get(index / page_size) else return 0
  counts.get(page * page_size + index % page_size) else 0
}

pub fn Numbering.new<T: Id + Plain + Equal>(id_count: Size) -> Numbering<T> {
  claim result.ids.is_empty()

  pages = List<u32>.filled(id_count.ceil_div(page_size), 0)
  Numbering { ids: [], pages, counts: List.filled(page_size, 0) }
}

inline fn Numbering.place<T: Id + Plain + Equal>(self, id: T) -> Int {
  Int(@pages[id.index() / page_size]) * page_size + id.index() % page_size
}

// Returns false if the id has a number already. That's hard to predict, so there's no branch on it.
pub inline fn Numbering.add<T: Id + Plain + Equal>(edit self, id: T) -> ignorable Bool {
  claim result == not (old @ids).has(id)
  claim @ids == if result { old @ids + [id] } else { old @ids }

  var at = @place(id)
  if at < page_size {
    @pages[id.index() / page_size] = u32(@counts.size / page_size)
    at += @counts.size
    @counts.grow_by(page_size, 0)
  }

  known = @counts[at]
  @ids.push(id)
  count = u32(@ids.size)
  @counts[at] = if known == 0 { count } else { known }
  @ids.truncate(@ids.size - Int(known != 0))

  known == 0
}

pub inline fn Numbering.find<T: Id + Plain + Equal>(self, id: T) -> u32? {
  claim if result is some(number) { @ids.get(number) == id } else { not @ids.has(id) }

  count = @counts[@place(id)]
  if count == 0 { none } else { count - 1 }
}

pub inline fn Numbering.number<T: Id + Plain + Equal>(self, id: T) -> u32 {
  claim @ids.get(result) == id and @ids.find(id) == result

  @find(id) else panic("whatever a download names is in it")
}
