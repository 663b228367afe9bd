# One slider, and a bug: nothing comes after it.

function main
  local widget:Widget n:int
  widget = new Slider
  n = call widget width
  print n
  widget = get widget next
  n = call widget width
  print n
  return
