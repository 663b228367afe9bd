import ./download { Callee, Download }
import ./running { Run, built, missing_object, run }

// A method that prints its number, and never looks at self.
fn prints(name: Str, number: Int) -> Text {
  "method {name}\nlocal n:int\nn = const {number}\nprint n\nreturn"
}

fn library_text() -> Text {
  """
    class Widget
      {prints("hide", 1)}
      {prints("focus", 2)}
      {prints("draw", 3)}
    class Image extends Widget
      {prints("draw", 4)}
    class Button extends Widget
      {prints("focus", 5)}
    class Toggle extends Button
      {prints("draw", 6)}
      {prints("focus", 7)}
    """
}

fn in_main(lines: Str) -> Text {
  "function main\nlocal widget:Widget button:Button\n{lines}\nreturn"
}

fn Download.tables(self) -> List<Text> {
  @classes.map(class => "{class.name}: {class.methods.map(i => copy @methods[i].name).join(" ")}")
}

fn Download.callees(self) -> List<Callee> {
  @methods[0].code.filter_map(step => if step is :call(call) { call.callee } else { none })
}

test "a call with one target is direct, and needs no table" {
  bytes = built(library_text(), in_main("widget = new Image\ncall widget draw"))
  small = download.read(bytes)
  expect small.methods.map(method => method.name) == ["main", "Image.draw"]
  expect small.callees() == [:direct(1)] and small.tables() == ["Image: "]
  expect run(bytes) == Run { printed: [4] }
}

test "a direct call through a missing object fails at the call, though its target ignores self" {
  bytes = built(
    library_text(),
    in_main("widget = new Image\ncall widget draw\nwidget = null\ncall widget draw"),
  )
  expect download.read(bytes).callees() == [:direct(1), :direct(1)]
  expect run(bytes) == Run { printed: [4], ending: missing_object("main", 3) }
}

test "a call with no target isn't direct, and still fails in its place" {
  bytes = built(library_text(), in_main("widget = new Image\ncall button draw"))
  small = download.read(bytes)
  expect small.callees() == [:missing] and small.methods.size == 1
  expect run(bytes) == Run { ending: missing_object("main", 1) }
}

test "a table has only the slots of the virtual calls that can reach its class" {
  bytes = built(
    library_text(),
    in_main("""
      button = new Button
      call button focus
      button = new Toggle
      call button focus
      call button draw
      widget = new Image
      call widget draw
      widget = move button
      call widget draw
      call widget hide
      """),
  )

  // Image has no slot for focus, and the calls of draw on a Button and a Widget share one.
  expect download.read(bytes).tables()
    == ["Button: Widget.draw Button.focus", "Toggle: Toggle.draw Toggle.focus", "Image: Image.draw"]
  expect run(bytes) == Run { printed: [5, 7, 6, 4, 6, 1] }
}

test "what the library has beside doesn't change a download by one byte" {
  larger = library_text()
      .replace("class Widget\n", "class Clock\nclass Widget\n{prints("spin", 8)}\n")
    + "\nclass Chart extends Widget\n{prints("draw", 9)}"
  client = in_main("widget = new Image\nwidget = new Toggle\ncall widget draw")
  expect larger.contains("spin") and built(larger, client) == built(library_text(), client)
}
