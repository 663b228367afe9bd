import ./assembler { assemble, assemble_library }

const library_text = """
  class Widget
    abstract draw
    method hide
      return
  class Label extends Widget
    method draw
      return
  class Title extends Label
  class Link extends Label
    method draw
      super draw
      return
  class Menu extends Widget
    method draw
      local item:Widget
      item = new Link
      return
    method hide
      local item:Widget
      item = new Label
      return
  """

data Found { classes: List<Text>, methods: List<Text>, calls: List<Text> }

fn full_name(whole: Program, id: MethodId) -> Text {
  method = whole.method(id)
  if method.owner() is some(class) {
    "{whole.class_name(class)}.{method.name()}"
  } else {
    "{method.name()}"
  }
}

fn call_targets(found: Reach) -> List<Targets> {
  positions = List.filled_by(found.targets.size, i => i)
  positions.filter(i => found.uses.all[i].kind is :virtual_call).map(i => found.targets[i])
}

// What's found from a main with these instructions, apart from main itself.
fn found_from(lines: Str) -> Found {
  library = assemble_library(library_text)
  whole = assemble(library, "function main\nlocal widget:Widget label:Label\n{lines}\nreturn")
  found = find(whole, whole.entry())
  Found {
    classes: found.classes.ids.map(id => "{whole.class_name(id)}").sorted(),
    methods: found.methods.ids[1..].map(id => full_name(whole, id)).sorted(),
    calls: call_targets(found).map(targets => match targets {
      :nothing => "nothing"
      :one(id) => full_name(whole, id)
      :several => "several"
    }),
  }
}

test "a class alone or a call alone keeps no method" {
  expect found_from("widget = new Label") == Found { classes: ["Label"], methods: [], calls: [] }
  expect found_from("call widget draw") == Found { classes: [], methods: [], calls: ["nothing"] }
}

test "an inherited method is kept, whether the call or the class is found first" {
  lines = each("widget = new Title\ncall widget hide", "call widget hide\nwidget = new Title")
  expect found_from(lines)
    == Found { classes: ["Title"], methods: ["Widget.hide"], calls: ["Widget.hide"] }
}

test "two classes that share a method are one target" {
  expect found_from("widget = new Title\nwidget = new Label\ncall widget draw").calls
    == ["Label.draw"]
}

test "a class that a target creates gives the same call another target" {
  // Menu.hide is never called, so Label isn't created. Label.draw is kept for Link's super call.
  expect found_from("widget = new Menu\ncall widget draw") == Found {
    classes: ["Link", "Menu"],
    methods: ["Label.draw", "Link.draw", "Menu.draw"],
    calls: ["several"],
  }
}

test "a call only reaches the classes below its register's" {
  expect found_from("widget = new Menu\nlabel = new Title\ncall label draw")
    == Found { classes: ["Menu", "Title"], methods: ["Label.draw"], calls: ["Label.draw"] }
}
