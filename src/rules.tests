// Checks the rules in NOTES.md on the bytes that are written, against the model, for random
// programs.

import ./download { Download }
import ./machine { Depth, Fault, usual_max_depth }
import ./model { World }
import ./program
import ./running { Ending, Run, built, missing_object, run, too_deep }

fn World.download(self, keep_all: Bool = false) -> List<u8> {
  (library, client) = @texts()
  built(library, client, keep_all)
}

fn model_run(world: World, max_depth: Depth) -> Run {
  outcome = world.run(max_depth)
  ending: Ending = match outcome.stop {
    none => :finished
    some(:missing_object(place)) => missing_object(place.method, place.instruction)
    some(:too_deep(place)) => too_deep(place.method, place.instruction)
  }

  Run { printed: outcome.printed, ending }
}

// What one program exercised.
data Seen {
  direct: Bool = false,
  virtual: Bool = false,
  missing: Bool = false,
  shared: Bool = false,
}

fn check_contents(world: World) -> Seen {
  small = download.read(world.download())
  needed = world.needed()
  names = world.routines.map(routine => routine.full_name())
  expect small.methods[1..].map(method => method.name).sorted()
    == needed.routines.map(number => names[number]).sorted()
  expect small.classes.map(class => class.name).sorted()
    == needed.classes.map(class => "C{class}").sorted()

  var seen = Seen {}, used_entries = Set<(Int, u32)>()
  for site in needed.calls {
    method =
      small.methods.first_where(method => method.name == names[site.routine]) else panic("kept")
    :call(call) = method.code[site.instruction] else panic("a call has moved")
    targets = Set.of(site.targets.values()).map(number => names[number])
    match call.callee {
      :plain(_) => panic("a virtual call has lost its check for a missing object")
      :missing => {
        expect targets == []
        seen.missing = true
      }
      :direct(target) => {
        expect targets == [small.methods[target].name]
        seen.direct = true
        seen.shared = seen.shared or site.targets.size > 1
      }
      :virtual(slot) => {
        expect targets.size > 1
        seen.virtual = true
        for class, target in site.targets {
          kept = small.classes.find_where(kept => kept.name == "C{class}") else panic("kept")
          expect small.methods[small.classes[kept].methods[slot]].name == names[target]
          used_entries.add((kept, slot))
        }
      }
    }
  }

  // Every entry is used, and no class has two entries for one method.
  expect used_entries.size == small.classes.sum(class => class.methods.size)
  expect small.classes.all(class => Set.of(class.methods).size == class.methods.size)
  seen
}

fn check_behavior(world: World, max_depth: Depth = usual_max_depth) -> Run {
  expected = model_run(world, max_depth)
  expect run(world.download(), 1_000_000, max_depth) == expected
  expect run(world.download(keep_all: true), 1_000_000, max_depth) == expected
  expected
}

test "a download has just what the model needs, and each call goes where the model says" (
  seed: u64,
) {
  _ = check_contents(model.generate(seed))
}

test "trimmed or not, a program prints what the model does, and fails in the same place" (
  seed: u64,
) {
  _ = check_behavior(model.generate(seed))
}

fn kind_of_call(small: Download, fault: Fault) -> Text {
  method = small.methods.first_where(method => method.name == fault.method) else panic("kept")
  :call(call) = method.code[fault.instruction] else panic("only a call goes too deep")
  match call.callee {
    :plain(target) => if small.methods[target].name.has('.') { "super" } else { "invoke" }
    :direct(_) => "direct"
    :virtual(_) => "virtual"
    :missing => "missing"
  }
}

// No random program has more than seven routines in progress.
test "under any limit on depth, a program prints what the model does, and fails in the same place" {
  set_time_limit(120s)
  var too_deep_calls = Set<Text>()
  for seed in 0..100 {
    world = model.generate(u64(seed))
    small = download.read(world.download())
    for max_depth in 1..=7 {
      if check_behavior(world, max_depth).ending is :failed(fault) and fault.cause is :too_deep {
        too_deep_calls.add(kind_of_call(small, fault))
      }
    }
  }

  expect too_deep_calls.keys().sorted() == ["direct", "invoke", "super", "virtual"]
}

test "the random programs have every kind of call and of ending" {
  worlds = List.filled_by(300, seed => model.generate(u64(seed)))
  seen = worlds.map(world => check_contents(world))
  runs = worlds.map(world => check_behavior(world))
  expect seen.count(one => one.direct) >= 30 and seen.count(one => one.shared) >= 30
  expect seen.count(one => one.virtual) >= 30 and seen.count(one => one.missing) >= 30
  expect runs.count(one => one.ending is :failed(_)) >= 30
  expect runs.count(one => one.ending is :finished) >= 30
}

test "the random programs can reach later fields, later arguments and results" {
  codes = List.filled_by(100, seed => {
    download.read(model.generate(u64(seed)).download()).methods.flat_map(method => method.code)
  })

  expect codes.count(code => code.any(one => one is :get(_, _, field) and field >= 3)) >= 30
  expect codes.count(code => code.any(one => one is :set(_, field, _) and field >= 3)) >= 30
  expect codes.count(code => {
    code.any(one => one is :call(call) and call.arguments.size >= 5 and call.result is not none)
  }) >= 30
}

test "the rules hold for large programs too" {
  set_time_limit(120s)
  var most_methods = 0, virtual = 0
  for seed in 0..20 {
    world = model.generate_large(u64(seed))
    virtual += Int(check_contents(world).virtual)
    _ = check_behavior(world)
    most_methods = max(most_methods, world.needed().routines.size)
  }

  expect most_methods > program.fetch_count and virtual >= 10
}
