# A label and a logo, in a row.

class Logo extends Widget
  method width -> int
    local n:int
    n = const 32
    return n

function main
  local row:Row label:Label logo:Logo n:int
  row = new Row
  label = new Label
  n = const 6
  set label letters n
  call row add label
  logo = new Logo
  call row add logo
  n = call row width
  print n
  return
