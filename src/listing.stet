// Shows a download as text. Registers and fields have no names there, so they're shown by number.

must not panic

import ./download { Call, Download, Instruction }
import ./nouns { counted }

pub fn show(download: Download) -> Text {
  var text = ""
  for class in download.classes {
    text.add("class {class.name}, {counted(class.field_count, "field", "fields")}\n")
    for slot, method in class.methods {
      text.add("  slot {slot}: {download.methods[method].name}\n")
    }
  }

  for method in download.methods {
    text.add("method {method.name}, {counted(method.parameter_count, "parameter", "parameters")}\n")
    for number, instruction in method.code {
      text.add("  {number}: {instruction_text(download, instruction)}\n")
    }
  }

  text
}

fn instruction_text(download: Download, instruction: Instruction) -> Text {
  proved require any method in download.methods { method.code.has(instruction) }

  match instruction {
    :constant(to, value) => "r{to} = const {value}"
    :move(to, source) => "r{to} = move r{source}"
    :compute(operator, to, left, right) => "r{to} = {operator.name} r{left} r{right}"
    :create(class, to) => "r{to} = new {download.classes[class].name}"
    :get(to, object, field) => "r{to} = get r{object} {field}"
    :set(object, field, source) => "set r{object} {field} r{source}"
    :jump(target) => "jump {target}"
    :jump_if(condition, target) => "jump_if r{condition} {target}"
    :print(source) => "print r{source}"
    :return_value(source) => "return r{source}"
    :return_nothing => "return"
    :call(call) => call_text(download, call)
  }
}

fn call_text(download: Download, call: Call) -> Text {
  proved require any method in download.methods { method.code.has(:call(call)) }

  var text = if call.result is some(to) { "r{to} = " } else { "" }
  text.add(match call.callee {
    :plain(method) => "invoke {download.methods[method].name}"
    :direct(method) => "call_direct {download.methods[method].name}"
    :virtual(slot) => "call_virtual {slot}"
    :missing => "call_missing"
  })

  for argument in call.arguments { text.add(" r{argument}") }
  text
}
