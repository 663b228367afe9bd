// The lines at the top of a file that declare switches and turn them.

import ./names { Names }
import ./program { Program }
import ./words { Line, Mistake, Word }

pub type Role = library | client

data Setting { at: Size, is_turn: Bool, is_on: Bool }

// A file's `switch` and `turn` lines, before their names are looked up.
pub type SwitchLines { settings: List<Setting> = [], names: Names = Names.new() }

pub fn SwitchLines.new() -> SwitchLines { SwitchLines {} }

// Neither word is reserved, so the caller has to rule out an assignment.
pub fn begins_line(first: Word) -> Bool { first.bytes() == "switch" or first.bytes() == "turn" }

pub fn too_late(first: Word) -> Mistake {
  first.mistake("a '{first}' line must come before the first class or function")
}

pub fn SwitchLines.add(edit self, edit line: Line) fails Mistake {
  first = line.word()
  wrong = first.mistake("expected '{first} NAME on' or '{first} NAME off'")
  if line.left != 2 { fail wrong }
  name = line.word()
  state = line.word().bytes()
  if state != "on" and state != "off" { fail wrong }
  name.check_name()
  @names.add(name)
  @settings.push(Setting { at: first.at, is_turn: first.bytes() == "turn", is_on: state == "on" })
}

pub fn SwitchLines.apply(self, edit program: Program, role: Role) fails Mistake {
  var turned = Set<Size>()
  for i, setting in @settings {
    (at, name) = (setting.at, @names.get(i))
    found = program.find_switch(name)
    if not setting.is_turn {
      if found is not none {
        fail Mistake { at, message: "there's already a switch '{name}'" }
      }

      program.add_switch(name, setting.is_on)
      continue
    }

    if role is :library {
      fail Mistake { at, message: "only a client can turn '{name}'" }
    }

    switch = found else fail Mistake { ..unknown(name), at }
    if not turned.add(switch) {
      fail Mistake { at, message: "'{name}' has already been turned" }
    }

    program.own.settings[switch] = setting.is_on
  }
}

pub fn unknown(name: Word) -> Mistake { name.mistake("there's no switch '{name}'") }
