// Compares settling with a plain model, which tries every way of reading the padded addresses, as
// the rule under "Scans" in README.md is worded.
import random
import ./model { Mask, Model, Spelling, Unit, plain_spelling }
import ./rig { Rig }
import ./scans { Answer, Scan }
import ./settling { settle }

// The runs that were scanned, and each run and address that answered.
pub data Pings { runs: List<Text>, replies: List<(Text, Int)> }

fn has_two_readings(unit: Unit) -> Bool {
  unit.address.meanings.size == 2 and unit.address.guesses.is_empty()
}

// Every way to leave each padded address with one reading. A way has each unit's readings.
fn ways(model: Model) -> List<List<List<Int>>> {
  var found: List<List<List<Int>>> = [[]]
  for unit in model.units {
    meanings = unit.address.meanings
    choices: List<List<Int>> = if has_two_readings(unit) {
      [[meanings[0]], [meanings[1]]]
    } else {
      [meanings]
    }

    found = found.flat_map(way => choices.map(choice => way + [choice]))
  }

  found
}

fn explained(model: Model, way: [List<Int>], pings: Pings) -> Int {
  indexes = List.filled_by(way.size, index => index)
  pings.replies.count(((run, address)) => {
    indexes.any(index => model.units[index].run == run and way[index].has(address))
  })
}

// The model in which each settled unit has just one meaning.
pub fn settled(model: Model, pings: Pings) -> Model {
  scored = ways(model).map(way => (explained(model, way, pings), way))
  most = scored.map(item => item.0).max()
  best = scored.filter(item => item.0 == most).map(item => item.1)
  var after = copy model
  for index, readings in best[0] {
    if best.all(way => way[index] == readings) { after.units[index].address.meanings = readings }
  }

  after
}

// What the program leaves of each unit's readings.
fn readings_left(rig: Rig, pings: Pings) -> List<List<Int>> {
  answers = pings.replies.map(((run, address)) => Answer { run, address: u32(address) })
  settle(rig, Scan { runs: pings.runs, answers }).devices.map(device => {
    device.address.reading.candidates().map(address => Int(address))
  })
}

// In octal, 014 is 12, 012 is 10 and 010 is 8, so these addresses form chains, forks and rings.
fn tangled_spelling(edit rng: random.Rng) -> Spelling {
  third = 8 + 2 * rng.below(2)
  last = 10 + 2 * rng.below(3)
  address = 0x0a00_0000 + third * 256 + last
  match rng.below(12) {
    0 => plain_spelling(address)
    1 => Spelling { text: "10.0.{third}.0{last}?", meanings: [address, address - 2], guesses: [0] }
    2 => Spelling { text: "10.{third * 256 + last}", meanings: [address], guesses: [0] }
    3..=5 if third == 10 => Spelling { text: "10.0.010.{last}", meanings: [address, address - 512] }
    6..=8 if third == 10 => Spelling {
      text: "10.0.010.0{last}",
      meanings: [address, address - 514],
    }
    else => Spelling { text: "10.0.{third}.0{last}", meanings: [address, address - 2] }
  }
}

fn tangled_model(edit rng: random.Rng) -> Model {
  units = List.filled_by(1 + rng.below(8), _ => Unit {
    address: tangled_spelling(edit rng),
    mask: Mask { text: "8", prefixes: [8] },
    run: if rng.below(8) == 0 { "pit" } else { "stage" },
    needs_ladder: false,
    is_locked: false,
  })

  Model { units, needs: [] }
}

fn runs_of(model: Model) -> List<Text> { Set.of(model.units.map(unit => unit.run)).keys() }

// Most runs are scanned. Any unit's reading, or the next address, may answer on any of them.
pub fn random_pings(edit rng: random.Rng, model: Model) -> Pings {
  runs = runs_of(model).filter(_ => rng.below(8) > 0)
  var replies = List<(Text, Int)>()
  for run in runs {
    for unit in model.units {
      for address in unit.address.meanings {
        if rng.below(8) < if unit.run == run { 5 } else { 1 } {
          replies.push_unique((run, address))
        }

        if rng.below(8) == 0 { replies.push_unique((run, (address + 1) % 2.pow(32))) }
      }
    }
  }

  rng.shuffle(edit replies)
  Pings { runs, replies }
}

test "a device is settled exactly when all of the best ways agree on it" {
  var rng = random.new(1), changed = 0
  for _ in 0..3000 {
    model = tangled_model(edit rng)
    pings = random_pings(edit rng, model)
    expected = settled(model, pings)
    expect readings_left(model.rig(), pings) == expected.units.map(unit => unit.address.meanings)
    if expected != model { changed += 1 }
  }

  expect changed > 1000
}

test "if only plain and padded devices answer, none is settled wrongly, whichever are off" {
  var rng = random.new(2)
  for _ in 0..200 {
    model = tangled_model(edit rng)
    rig = model.rig()
    truth = model.units.map(unit => unit.address.meanings[rng.below(unit.address.meanings.size)])
    for switches in 0..1 << truth.size {
      var pings = Pings { runs: runs_of(model), replies: [] }
      for index, unit in model.units {
        is_on = ((switches >> index) & 1) == 1 and unit.address.guesses.is_empty()
        if is_on { pings.replies.push_unique((unit.run, truth[index])) }
      }

      for index, readings in readings_left(rig, pings) { expect readings.has(truth[index]) }
    }
  }
}
