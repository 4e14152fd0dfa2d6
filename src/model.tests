// Compares the program with a plain model, on many small rigs. The model is written from the spec,
// and uses neither glibc nor the program's arithmetic.
import random
import ./devices { Device, Entry }
import ./plans { Plan }
import ./rig { Link, Rig }
import ./search

// An address as it's written, and the ones that it may be read as. If it could be anything, the
// guesses stand for all the rest.
pub data Spelling { text: Text, meanings: List<Int>, guesses: List<Int> = [] }

// A mask as it's written, and the lengths that the device might really have.
pub data Mask { text: Text, prefixes: List<Int> }

pub data Unit { address: Spelling, mask: Mask, run: Text, needs_ladder: Bool, is_locked: Bool }
pub data Model { units: List<Unit>, needs: List<(Size, Size)> }

// What a device really has. No sheet shows a guessed address, so nothing can tell that it clashes.
pub data Actual { address: Int, prefix: Int, is_guessed: Bool = false }

// The usual rigs have only addresses that are plain or padded, and everyday masks.
pub type Mix = usual | odd

fn number(a: Int, b: Int, c: Int, d: Int) -> Int { ((a * 256 + b) * 256 + c) * 256 + d }

fn pick(edit rng: random.Rng, choices: [Int]) -> Int { choices[rng.below(choices.size)] }

// There are few addresses, so that they often meet. In octal, 010 is 8.
fn random_spelling(edit rng: random.Rng) -> Spelling {
  a = pick(edit rng, [8, 10, 10, 10])
  b = pick(edit rng, [0, 0, 1])
  c = pick(edit rng, [0, 1])
  d = pick(edit rng, [1, 2, 3, 4, 5, 8, 10, 255])
  (text, meanings): (Text, List<Int>) = match rng.below(16) {
    0 => ("010.{b}.{c}.{d}", [number(10, b, c, d), number(8, b, c, d)])
    1 => ("{a}.{b}.{c}.010", [number(a, b, c, 10), number(a, b, c, 8)])
    2 => ("{a}.00{b}.00{c}.{d}", [number(a, b, c, d)])
    else => ("{a}.{b}.{c}.{d}", [number(a, b, c, d)])
  }

  Spelling { text, meanings }
}

fn odd_spelling(edit rng: random.Rng) -> Spelling {
  c = pick(edit rng, [0, 0, 1])
  d = pick(edit rng, [0, 1, 2, 3, 8, 10])
  address = number(10, 0, c, d)

  // The device may be anywhere near the others, or may never have been set up.
  guesses = [random_spelling(edit rng).meanings[0], 0]
  match rng.below(14) {
    0 => Spelling { text: "10.{c * 256 + d}", meanings: [address], guesses }
    1 => Spelling { text: "{address}", meanings: [address], guesses }
    2 => Spelling { text: "0xa.0.{c}.0x{d.hex(2)}", meanings: [address], guesses }
    3 => Spelling { text: "", meanings: [], guesses }
    4 => Spelling { text: "DHCP", meanings: [], guesses }
    5 => Spelling { text: "10.0.{c}.256", meanings: [], guesses }
    6 => Spelling { text: "10.0.{c}.008", meanings: [number(10, 0, c, 8)] }
    7 => plain_spelling(pick(edit rng, [0, number(255, 255, 255, 255)]))
    8 | 9 => plain_spelling(number(pick(edit rng, [0, 1, 126, 127, 128, 223, 224]), 0, 0, d))
    10 => Spelling { text: "10.0.{c}.{d}/24", meanings: [address], guesses }
    11 => {
      meanings = [number(10, 0, c, 10), number(10, 0, c, 8)]
      Spelling { text: "10.0.{c}.010 (old)", meanings, guesses }
    }
    else => plain_spelling(address)
  }
}

pub fn plain_spelling(address: Int) -> Spelling {
  Spelling { text: written_out(address), meanings: [address] }
}

pub fn written_out(address: Int, digits: Int = 1) -> Text {
  [3, 2, 1, 0].map(place => (address / 256.pow(place) % 256).zero_pad(digits)).join(".")
}

pub fn ones(prefix: Int) -> Int { 2.pow(32) - 2.pow(32 - prefix) }

fn usual_mask(edit rng: random.Rng) -> Mask {
  prefix = pick(edit rng, [8, 8, 16, 16, 24, 24, 30])
  Mask { text: "{prefix}", prefixes: [prefix] }
}

// Blank, too long, with a gap, shortened, hexadecimal, and with two readings.
const unknown_masks: List<Text> = [
  "", "33", "255.0.255.0", "255.255.0", "0xffffff00", "255.255.255.0200",
]

fn odd_mask(edit rng: random.Rng) -> Mask {
  prefix = pick(edit rng, [0, 1, 8, 16, 23, 24, 30, 31, 31, 31, 32])
  match rng.below(6) {
    0 => Mask { text: unknown_masks[rng.below(unknown_masks.size)], prefixes: [0, prefix, 32] }
    1 => Mask { text: written_out(ones(prefix), digits: 3), prefixes: [prefix] }
    2 => Mask { text: "/{prefix}", prefixes: [prefix] }
    3 => {
      // Octal leaves 00 and 01 alone, can't read 08, and makes other numbers of the rest.
      text = if rng.below(2) == 0 { "0{prefix}" } else { "/00{prefix}" }
      Mask { text, prefixes: if prefix <= 8 { [prefix] } else { [0, prefix, 32] } }
    }
    else => Mask { text: written_out(ones(prefix)), prefixes: [prefix] }
  }
}

pub fn random_model(seed: Int, max_units: Int, mix: Mix) -> Model {
  var rng = random.new(u64(seed)), model = Model { units: [], needs: [] }, world_count = 1
  for index in 0..2 + rng.below(max_units - 1) {
    // Each doubt multiplies the worlds that a test has to go through.
    may_be_odd = mix is :odd and world_count <= 12
    is_address_odd = may_be_odd and rng.below(2) == 0
    is_mask_odd = may_be_odd and rng.below(2) == 0
    unit = Unit {
      address: if is_address_odd { odd_spelling(edit rng) } else { random_spelling(edit rng) },
      mask: if is_mask_odd { odd_mask(edit rng) } else { usual_mask(edit rng) },
      run: if rng.below(8) == 0 { "pit" } else { "stage" },
      needs_ladder: rng.below(3) == 0,
      is_locked: rng.below(4) == 0,
    }

    world_count *= unit.actuals().size
    model.units.push(unit)
    for earlier in 0..index {
      if rng.below(index + 1) < 2 { model.needs.push((earlier, index)) }
    }
  }

  model
}

// Puts most of what isn't locked in one working subnet, so that devices have to move together.
pub fn Model.on_tour(self, edit rng: random.Rng) -> Model {
  var toured = copy self
  for index, unit in @units {
    if unit.is_locked or rng.below(6) == 0 { continue }
    toured.units[index].address = plain_spelling(number(2, 0, 0, index + 1))
    toured.units[index].mask = Mask { text: "8", prefixes: [8] }
  }

  toured
}

pub fn Model.with_ladders_locked(self) -> Model {
  var locked = copy self
  for edit unit in locked.units {
    if unit.needs_ladder { unit.is_locked = true }
  }

  locked
}

pub fn Model.rig(self) -> Rig {
  devices = @units.map(unit => Device {
    name: "device",
    address: Entry.of_address(unit.address.text),
    mask: Entry.of_mask(unit.mask.text),
    run: unit.run,
    needs_ladder: unit.needs_ladder,
    is_locked: unit.is_locked,
  })

  Rig { devices, links: @needs.map(((first, second)) => Link { first, second }) }
}

pub fn Unit.actuals(self) -> List<Actual> {
  @mask.prefixes.flat_map(prefix => {
    @address.meanings.map(address => Actual { address, prefix })
      + @address.guesses.map(address => Actual { address, prefix, is_guessed: true })
  })
}

// Every way in which the queries could be answered.
pub fn Model.worlds(self) -> List<List<Actual>> {
  var worlds: List<List<Actual>> = [[]]
  for unit in @units {
    worlds = worlds.flat_map(world => unit.actuals().map(actual => world + [actual]))
  }

  worlds
}

fn can_be_a_device(address: Int) -> Bool {
  number(1, 0, 0, 0) <= address < number(127, 0, 0, 0)
    or number(128, 0, 0, 0) <= address < number(224, 0, 0, 0)
}

// Both addresses lie in the viewer's subnet, and aren't its first or last if it has others.
fn is_neighbor(viewer: Actual, other: Actual) -> Bool {
  size = 2.pow(32 - viewer.prefix)
  low = viewer.address - viewer.address % size
  margin = if size > 2 { 1 } else { 0 }
  [viewer.address, other.address].all(address => {
    can_be_a_device(address) and low + margin <= address < low + size - margin
  })
}

pub fn Model.is_two_way(self, world: [Actual], a: Size, b: Size) -> Bool {
  @units[a].run == @units[b].run
    and is_neighbor(world[a], world[b])
    and is_neighbor(world[b], world[a])
}

pub fn Model.is_one_way(self, worlds: [List<Actual>], from: Size, to: Size) -> Bool {
  @units[from].run == @units[to].run and worlds.all(world => {
    is_neighbor(world[from], world[to]) and not is_neighbor(world[to], world[from])
  })
}

fn Actual.shares_address_with(self, other: Actual) -> Bool {
  @address == other.address and not @is_guessed and not other.is_guessed
}

fn Model.clashes(self, world: [Actual], a: Size, b: Size) -> Bool {
  a != b and @units[a].run == @units[b].run and world[a].shares_address_with(world[b])
}

pub fn Model.works(self, world: [Actual], a: Size, b: Size) -> Bool {
  for other in 0..world.size {
    if @clashes(world, a, other) or @clashes(world, b, other) { return false }
  }

  @is_two_way(world, a, b)
}

pub fn Model.expect_no_harm(self, before: [Actual], after: [Actual]) {
  for (a, b) in @needs {
    if @is_two_way(before, a, b) { expect @is_two_way(after, a, b) }
    if @works(before, a, b) { expect @works(after, a, b) }
  }

  for a, unit in @units {
    if unit.is_locked { expect after[a] == before[a] }
    if after[a].address != before[a].address {
      expect not before.any(other => other.shares_address_with(after[a]))
      expect after.count(other => other.shares_address_with(after[a])) == 1
    }
  }
}

fn with_changes(world: [Actual], plan: Plan) -> List<Actual> {
  List.filled_by(world.size, index => match plan.changes[index] {
    some(setting) => Actual { address: setting.address, prefix: setting.prefix }
    none => world[index]
  })
}

// A later edit to the odds mustn't leave the other tests with nothing odd to look at.
test "the odd rigs reach the edges" {
  var reached = Set<Text>()
  for seed in 0..1000 {
    model = random_model(seed, 7, :odd)
    world = model.worlds()[0]
    for (a, b) in model.needs {
      unit = model.units[a]
      if world[a].prefix == 32 { reached.add("a /32") }
      if not can_be_a_device(world[a].address) { reached.add("no device's address") }
      if not model.works(world, a, b) { continue }
      if world[a].prefix == 31 { reached.add("a working /31") }
      if not unit.address.guesses.is_empty() { reached.add("working with an unknown address") }
      if unit.mask.prefixes.size > 1 { reached.add("working with an unknown mask") }
      if unit.mask.text.ends_with(".000") { reached.add("working with a padded mask") }
      if unit.mask.text == "08" { reached.add("working with a padded length") }
    }
  }

  expect reached.size == 7
}

test "a connection passes exactly when it works however the queries are answered" {
  mix = each(Mix.all)
  for seed in 0..1000 {
    model = random_model(seed, 7, mix)
    rig = model.rig()
    worlds = model.worlds()
    for index, (a, b) in model.needs {
      verdict = rig.verdict(rig.links[index])
      expect (verdict is :passes) == worlds.all(world => model.works(world, a, b))
      if verdict is not :unsure | :passes {
        expect not worlds.any(world => model.works(world, a, b))
      }

      expect (verdict is :one_way)
        == (model.is_one_way(worlds, a, b) or model.is_one_way(worlds, b, a))
    }
  }
}

test "two devices are listed as duplicates exactly when they may clash" {
  mix = each(Mix.all)
  for seed in 0..1000 {
    model = random_model(seed, 7, mix)
    duplicates = model.rig().duplicates()
    worlds = model.worlds()
    for a in 0..model.units.size {
      for b in 0..a {
        expect duplicates.any(found => found.holders.has(a) and found.holders.has(b))
          == worlds.any(world => model.clashes(world, a, b))
      }
    }
  }
}

test "the changes do no harm, however the queries are answered" {
  mix = each(Mix.all)
  for seed in 0..2000 {
    model = random_model(seed, 9, mix)
    plan = search.suggest(model.rig())
    from_floor = search.suggest(model.rig(), is_floor_only: true)
    for world in model.worlds() {
      model.expect_no_harm(world, with_changes(world, plan))
      model.expect_no_harm(world, with_changes(world, from_floor))
    }
  }
}

test "the outlook after the changes is what the model gives" {
  mix = each(Mix.all)
  for seed in 0..1000 {
    model = random_model(seed, 7, mix)
    plan = search.suggest(model.rig())
    after = plan.after()
    worlds = model.worlds().map(world => with_changes(world, plan))
    for index, (a, b) in model.needs {
      expect (after.verdict(after.links[index]) is :passes)
        == worlds.all(world => model.works(world, a, b))
    }
  }
}

// As NOTES.md defines them: connections on one run that aren't sure to be two-way, and devices that
// are sure to clash with an earlier one.
fn Model.problems(self, worlds: [List<Actual>]) -> Int {
  var count = @needs.count(((a, b)) => {
    @units[a].run == @units[b].run and not worlds.all(world => @is_two_way(world, a, b))
  })

  for a in 0..@units.size {
    if any b in 0..a { worlds.all(world => @clashes(world, a, b)) } { count += 1 }
  }

  count
}

fn Unit.effort(self) -> Int {
  if @needs_ladder { 5 } else { 1 }
}

// The order of preference in NOTES.md: the problems that are left, the effort, and the typing.
fn Model.cost_of(self, plan: Plan) -> (Int, Int, Int) {
  before = @worlds()
  worlds = before.map(world => with_changes(world, plan))
  var effort = 0, typing = 0
  for a, unit in @units {
    if plan.changes[a] is not none { effort += unit.effort() }
    if worlds[0][a].address != before[0][a].address { typing += 2 }
    if worlds[0][a].prefix != before[0][a].prefix { typing += 1 }
  }

  (@problems(worlds), effort, typing)
}

// The least effort of any change to just one device that leaves no problem.
fn Model.best_single_change(self, world: [Actual]) -> Int? {
  var efforts = List<Int>()
  for index, unit in @units {
    if unit.is_locked { continue }
    free = world
      .flat_map(near => List.filled_by(7, step => near.address + step - 3))
      .filter(
        address => 0 < address % 256 < 255 and not world.any(other => other.address == address)
      )

    for address in free + [world[index].address] {
      for prefix in [8, 16, 24, world[index].prefix] {
        var changed = copy world
        changed[index] = Actual { address, prefix }
        if @problems([changed]) == 0 { efforts.push(unit.effort()) }
      }
    }
  }

  efforts.min()
}

test "if one change would mend everything, the plan does too, for no more effort" {
  var tried = 0
  for seed in 0..2000 {
    model = random_model(seed, 5, :usual)
    [world] = model.worlds() else continue
    best = model.best_single_change(world) else continue
    (problems, effort, _) = model.cost_of(search.suggest(model.rig()))
    expect problems == 0 and effort <= best
    tried += 1
  }

  expect tried > 500
}

test "the usual list is never worse than the one from the floor" {
  mix = each(Mix.all)
  var rng = random.new(5)
  for seed in 0..2000 {
    drawn = random_model(seed, 9, mix)
    model = if seed < 1500 { drawn } else { drawn.on_tour(edit rng) }
    expect model.cost_of(search.suggest(model.rig()))
      <= model.cost_of(search.suggest(model.rig(), is_floor_only: true))
  }
}
