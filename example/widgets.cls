# A small widget library. Every widget knows its width, and a row holds a chain of them.

switch editing off  # each row has a handle to drag it by

class Widget
  field next:Widget
  abstract width -> int
  method padding -> int
    local n:int
    n = const 2
    return n
  method outer_width -> int
    local total:int n:int
    total = call self width
    n = call self padding
    total = add total n
    return total

class Label extends Widget
  field letters:int
  method width -> int
    local n:int per_letter:int
    n = get self letters
    per_letter = const 8
    n = multiply n per_letter
    return n

class Button extends Label
  method padding -> int
    local n:int
    n = super padding
    n = add n n
    return n

class Slider extends Widget
  method width -> int
    local n:int
    n = const 120
    return n

class Handle extends Widget
  method width -> int
    local n:int
    n = const 16
    return n
  method padding -> int
    local n:int
    return n

class Row extends Widget
  field first:Widget
  method add child:Widget
    local rest:Widget
    rest = get self first
    set child next rest
    set self first child
    return
  method width -> int
    local child:Widget total:int n:int
    when editing
      child = new Handle
      total = call child outer_width
    end
    child = get self first
  again:
    jump_if child measure
    return total
  measure:
    n = call child outer_width
    total = add total n
    child = get child next
    jump again
