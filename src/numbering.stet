// Numbers the classes or the methods that a client meets. It's indexed by id, so nothing is hashed.

import ./program { ClassId, MethodId }

pub trait Id { index(self) -> Size }

pub ClassId is Id {
  fn index(self) -> Size { Int(self) }
}

pub MethodId is Id {
  fn index(self) -> Size { Int(self) }
}

const page_size = 256

// Numbers ids in the order that they're added.
//
// `ordinals` has each id's number plus 1, or else 0, in pages. The ids that a client meets lie
// close together, so most pages are never needed, and share the first one, which stays all zeros.
pub type Numbering<T: Id + Plain + Equal> {
  pub readonly ids: List<T>,
  pages: List<u32>,
  ordinals: List<u32>,
}
  // No id has two numbers.
  claim every j in 0..@ids.size {
    every i in 0..j { @ids[i] != @ids[j] }
  }
  claim are_pages_apart(@pages, @ordinals)
  claim every n, id in @ids { ordinal_at(@pages, @ordinals, id.index()) == n + 1 }
  claim every index in 0..@pages.size * page_size {
    ordinal = ordinal_at(@pages, @ordinals, index)
    ordinal == 0 or (ordinal <= @ids.size and @ids[ordinal - 1].index() == index)
  }

spec fn are_pages_apart(pages: [u32], ordinals: [u32]) -> Bool {
  ordinals.size >= page_size
    and ordinals.size % page_size == 0
    and (every at in 0..page_size { ordinals[at] == 0 })
    and (every page in pages { page < ordinals.size / page_size })
    and (every i, a in pages {
      every j, b in pages { a != b or a == 0 or i == j }
    })
}

spec fn ordinal_at(pages: [u32], ordinals: [u32], index: Int) -> Int {
  page = pages.get(index / page_size) else return 0
  ordinals.get(page * page_size + index % page_size) else 0
}

pub fn Numbering.new<T: Id + Plain + Equal>(id_count: Size) -> Numbering<T> {
  claim result.ids.is_empty()

  pages = List<u32>.filled(id_count.ceil_div(page_size), 0)
  Numbering { ids: [], pages, ordinals: List.filled(page_size, 0) }
}

inline fn Numbering.place<T: Id + Plain + Equal>(self, id: T) -> Int {
  Int(@pages[id.index() / page_size]) * page_size + id.index() % page_size
}

// Returns false if the id has a number already. That's hard to predict, so there's no branch on it.
pub inline fn Numbering.add<T: Id + Plain + Equal>(edit self, id: T) -> ignorable Bool {
  claim result == not (old @ids).has(id)
  claim @ids == if result { old @ids + [id] } else { old @ids }

  var at = @place(id)
  if at < page_size {
    @pages[id.index() / page_size] = u32(@ordinals.size / page_size)
    at += @ordinals.size
    @ordinals.grow_by(page_size, 0)
  }

  known = @ordinals[at]
  @ids.push(id)
  ordinal = u32(@ids.size)
  @ordinals[at] = if known == 0 { ordinal } else { known }
  @ids.truncate(@ids.size - Int(known != 0))

  known == 0
}

pub inline fn Numbering.find<T: Id + Plain + Equal>(self, id: T) -> u32? {
  claim if result is some(number) { @ids.get(number) == id } else { not @ids.has(id) }

  ordinal = @ordinals[@place(id)]
  if ordinal == 0 { none } else { ordinal - 1 }
}

pub inline fn Numbering.number<T: Id + Plain + Equal>(self, id: T) -> u32 {
  claim @ids.get(result) == id and @ids.find(id) == result

  @find(id) else panic("whatever a download names is in it")
}
