// Compares the program with a plain model, on many small rigs. The model is written from the spec,
// and uses neither glibc nor the program's arithmetic.
import random
import ./fixtures { device }
import ./plans { Plan }
import ./rig { Link, Rig }
import ./search

// An address as it's written, and the ones that the device might really have.
data Spelling { text: Text, meanings: List<Int> }
data Unit { address: Spelling, prefix: Int, run: Text, needs_ladder: Bool, is_locked: Bool }
data Model { units: List<Unit>, needs: List<(Size, Size)> }

// What a device really has.
data Actual { address: Int, prefix: Int }

fn number(a: Int, b: Int, c: Int, d: Int) -> Int { ((a * 256 + b) * 256 + c) * 256 + d }

fn pick(edit rng: random.Rng, choices: [Int]) -> Int { choices[rng.below(choices.size)] }

// There are few addresses, so that they often meet. In octal, 010 is 8.
fn random_spelling(edit rng: random.Rng) -> Spelling {
  a = pick(edit rng, [8, 10, 10, 10])
  b = pick(edit rng, [0, 0, 1])
  c = pick(edit rng, [0, 1])
  d = pick(edit rng, [1, 2, 3, 4, 5, 8, 10, 255])
  (text, meanings): (Text, List<Int>) = match rng.below(16) {
    0 => ("010.{b}.{c}.{d}", [number(10, b, c, d), number(8, b, c, d)])
    1 => ("{a}.{b}.{c}.010", [number(a, b, c, 10), number(a, b, c, 8)])
    2 => ("{a}.00{b}.00{c}.{d}", [number(a, b, c, d)])
    else => ("{a}.{b}.{c}.{d}", [number(a, b, c, d)])
  }

  Spelling { text, meanings }
}

fn random_model(seed: Int, max_units: Int) -> Model {
  var rng = random.new(u64(seed)), model = Model { units: [], needs: [] }
  for index in 0..2 + rng.below(max_units - 1) {
    model.units.push(Unit {
      address: random_spelling(edit rng),
      prefix: pick(edit rng, [8, 8, 16, 16, 24, 24, 30]),
      run: if rng.below(8) == 0 { "pit" } else { "stage" },
      needs_ladder: rng.below(3) == 0,
      is_locked: rng.below(4) == 0,
    })

    for earlier in 0..index {
      if rng.below(index + 1) < 2 { model.needs.push((earlier, index)) }
    }
  }

  model
}

fn Model.rig(self) -> Rig {
  devices = @units.map(unit => {
    ladder = if unit.needs_ladder { " ladder" } else { "" }
    locked = if unit.is_locked { " locked" } else { "" }
    device("{unit.address.text}/{unit.prefix} @{unit.run}{ladder}{locked}")
  })

  Rig { devices, links: @needs.map(((first, second)) => Link { first, second }) }
}

// Every way in which the queries could be answered.
fn Model.worlds(self) -> List<List<Actual>> {
  var worlds: List<List<Actual>> = [[]]
  for unit in @units {
    worlds = worlds.flat_map(world => unit.address.meanings.map(address => {
      world + [Actual { address, prefix: unit.prefix }]
    }))
  }

  worlds
}

// Both addresses lie strictly between the first and the last of the viewer's subnet.
fn is_neighbor(viewer: Actual, other: Actual) -> Bool {
  size = 2.pow(32 - viewer.prefix)
  low = viewer.address - viewer.address % size
  low < viewer.address < low + size - 1 and low < other.address < low + size - 1
}

fn Model.is_two_way(self, world: [Actual], a: Size, b: Size) -> Bool {
  @units[a].run == @units[b].run
    and is_neighbor(world[a], world[b])
    and is_neighbor(world[b], world[a])
}

fn Model.clashes(self, world: [Actual], a: Size, b: Size) -> Bool {
  a != b and @units[a].run == @units[b].run and world[a].address == world[b].address
}

fn Model.works(self, world: [Actual], a: Size, b: Size) -> Bool {
  for other in 0..world.size {
    if @clashes(world, a, other) or @clashes(world, b, other) { return false }
  }

  @is_two_way(world, a, b)
}

fn with_changes(world: [Actual], plan: Plan) -> List<Actual> {
  List.filled_by(world.size, index => match plan.changes[index] {
    some(setting) => Actual { address: setting.address, prefix: setting.prefix }
    none => world[index]
  })
}

test "a connection passes exactly when it works however the queries are answered" {
  for seed in 0..1000 {
    model = random_model(seed, 7)
    rig = model.rig()
    worlds = model.worlds()
    for index, (a, b) in model.needs {
      verdict = rig.verdict(rig.links[index])
      expect (verdict is :passes) == worlds.all(world => model.works(world, a, b))
      if verdict is not :unsure | :passes {
        expect not worlds.any(world => model.works(world, a, b))
      }

      is_one_way = [(a, b), (b, a)].any(((from, to)) => worlds.all(world => {
        is_neighbor(world[from], world[to]) and not is_neighbor(world[to], world[from])
      }))

      expect (verdict is :one_way) == (is_one_way and model.units[a].run == model.units[b].run)
    }
  }
}

test "two devices are listed as duplicates exactly when they may clash" {
  for seed in 0..1000 {
    model = random_model(seed, 7)
    duplicates = model.rig().duplicates()
    worlds = model.worlds()
    for a in 0..model.units.size {
      for b in 0..a {
        expect duplicates.any(found => found.holders.has(a) and found.holders.has(b))
          == worlds.any(world => model.clashes(world, a, b))
      }
    }
  }
}

test "the changes do no harm, however the queries are answered" {
  for seed in 0..2000 {
    model = random_model(seed, 9)
    plan = search.suggest(model.rig())
    for before in model.worlds() {
      after = with_changes(before, plan)
      for (a, b) in model.needs {
        if model.is_two_way(before, a, b) { expect model.is_two_way(after, a, b) }
        if model.works(before, a, b) { expect model.works(after, a, b) }
      }

      for a, unit in model.units {
        if unit.is_locked { expect after[a] == before[a] }
        if after[a].address != before[a].address {
          expect not before.any(other => other.address == after[a].address)
          expect after.count(other => other.address == after[a].address) == 1
        }
      }
    }
  }
}

test "the outlook after the changes is what the model gives" {
  for seed in 0..1000 {
    model = random_model(seed, 7)
    plan = search.suggest(model.rig())
    after = plan.after()
    worlds = model.worlds().map(world => with_changes(world, plan))
    for index, (a, b) in model.needs {
      expect (after.verdict(after.links[index]) is :passes)
        == worlds.all(world => model.works(world, a, b))
    }
  }
}

// Connections on one run that aren't two-way, and devices that clash with an earlier one.
fn Model.problems(self, world: [Actual]) -> Int {
  var count =
    @needs.count(((a, b)) => @units[a].run == @units[b].run and not @is_two_way(world, a, b))
  for a in 0..world.size {
    if List.filled_by(a, b => b).any(b => @clashes(world, a, b)) { count += 1 }
  }

  count
}

fn Unit.effort(self) -> Int {
  if @needs_ladder { 5 } else { 1 }
}

// The least effort of any change to just one device that leaves no problem.
fn Model.best_single_change(self, world: [Actual]) -> Int? {
  var efforts = List<Int>()
  for index, unit in @units {
    if unit.is_locked { continue }
    free = world
      .flat_map(near => List.filled_by(7, step => near.address + step - 3))
      .filter(
        address => 0 < address % 256 < 255 and not world.any(other => other.address == address)
      )

    for address in free + [world[index].address] {
      for prefix in [8, 16, 24, unit.prefix] {
        var changed = copy world
        changed[index] = Actual { address, prefix }
        if @problems(changed) == 0 { efforts.push(unit.effort()) }
      }
    }
  }

  efforts.min()
}

test "if one change would mend everything, the plan does too, for no more effort" {
  var tried = 0
  for seed in 0..2000 {
    model = random_model(seed, 5)
    [world] = model.worlds() else continue
    best = model.best_single_change(world) else continue
    plan = search.suggest(model.rig())
    var effort = 0
    for index, unit in model.units {
      if plan.changes[index] is not none { effort += unit.effort() }
    }

    expect model.problems(with_changes(world, plan)) == 0 and effort <= best
    tried += 1
  }

  expect tried > 500
}
