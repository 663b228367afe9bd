// Works out what kind of statement each line is, a batch of lines ahead of the assembler.
//
// That takes a long chain of steps, and the processor can't guess the answer. In a loop of their
// own the lines' chains overlap, and then the assembler's jump on the answer is quick to be
// corrected.

import ./words { Line, Rest, Term, Word, line_at, padding }

pub type Kind =
  | declaration
  | locals
  | constant
  | null
  | move
  | compute
  | create
  | get
  | set
  | print
  | call
  | call_parent
  | invoke
  | jump_if
  | jump
  | leave
  | other  // a label, or a mistake

table kind_of(term: Term, is_assigned: Bool) -> Kind {
  :class or :field or :method or :abstract or :function | false => :declaration
  :local    | false => :locals
  :constant | true  => :constant
  :null     | true  => :null
  :move     | true  => :move
  :add or :subtract or :multiply or :less or :equal | true => :compute
  :new      | true  => :create
  :get      | true  => :get
  :set      | false => :set
  :print    | false => :print
  :call     | _     => :call
  :super    | _     => :call_parent
  :invoke   | _     => :invoke
  :jump_if  | false => :jump_if
  :jump     | false => :jump
  :leave    | false => :leave
  _         | _     => :other
}

const kinds = Term.all.flat_map(term => [kind_of(term, false), kind_of(term, true)])

// `at` and `size` give the first word, which is the destination if there is one. `term` is the
// instruction's name, and `rest` has the words after that.
pub data Statement {
  at: Size,
  size: Size = 0,
  rest: Rest = Rest.empty(),
  term: Term = :other,
  kind: Kind,
  is_assigned: Bool = false,
}

const batch_size = 128

pub type Statements {
  pub readonly text: [u8],
  batch: List<Statement> = [],
  position: Size = 0,
  next_line: Size,
}

// The text is padded, and `start` is that of a line.
pub inline fn Statements.new(text: [u8], start: Size) -> Statements {
  Statements { text, next_line: start }
}

// At the end of the text, this is a declaration with no words.
pub inline fn Statements.next(edit self) -> Statement {
  if @position >= @batch.size {
    (@batch, @next_line) = read_batch(@text, @next_line, @batch.take())
    @position = 0
  }

  @position += 1
  @batch[@position - 1]
}

// Passes over classes and fields, and returns the first line of a method or a function.
pub inline fn Statements.next_method(edit self) -> Statement? {
  loop {
    statement = @next()
    if statement.term is :method | :abstract | :function { return statement }
    if statement.at == @text.size { return none }
  }
}

// Undoes the last `next`.
pub inline fn Statements.step_back(edit self) { @position -= 1 }

simd fn read_batch(
  text: [u8],
  start: Size,
  take batch: List<Statement>,
) -> (List<Statement>, Size) {
  batch.grow_to(batch_size, Statement { at: text.size, kind: :declaration })
  var at = start, count = 0
  while count < batch_size and at < text.size - padding {
    var (line, end) = line_at(text, at) catch mistake {
      batch[count] = Statement { at: mistake.at, size: 1, kind: :other }
      count += 1
      at += text[at..].find_or_end('\n') + 1
      continue
    }

    at = end.next
    if line.left == 0 { continue }
    (first, is_assigned) = line.destination()
    term = line.word().term()
    kind = kinds[2 * Int(term) + Int(is_assigned)]
    batch[count] = Statement {
      at: first.at,
      size: first.size,
      rest: line.rest(),
      term,
      kind,
      is_assigned,
    }

    count += 1
  }

  batch[count..].fill(Statement { at: text.size, kind: :declaration })
  (batch, at)
}
