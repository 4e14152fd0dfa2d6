// The search's working copy of a plan. It keeps its score as it's edited, and can undo a trial.
import ./address_sets { AddressSet }
import ./plans { may_change, survives }
import ./rig { Rig }
import ./subnets { Setting, see_each_other }

// One change up a ladder is as much effort as this many on the floor.
pub const ladder_effort = 5

// Lower is better, and an earlier field outweighs all the later ones.
pub data Score {
  problems: Int = 0,  // connections that don't work and surplus holders of an address
  effort: Int = 0,
  typing: Int = 0,  // an address counts for more than a mask, since show files may name it
}

pub Score is Ordered

pub fn Score.minus(self, other: Score) -> Score {
  Score {
    problems: @problems - other.problems,
    effort: @effort - other.effort,
    typing: @typing - other.typing,
  }
}

// What the search needs to know of a device.
type Node {
  settings: List<Setting>,
  may_change: Bool,
  is_in_trial: Bool = false,
  effort: Int,
  peers: List<Size> = [],   // the devices on its run that it has a required connection with
  duplicate: Size? = none,  // its position in `duplicates`
}

// The devices that certainly share one address on the sheets, and how many of them still have it.
type Duplicate { holders: List<Size>, staying: Int }

pub type Draft {
  nodes: List<Node>,
  duplicates: List<Duplicate>,
  // Addresses on the sheets stay taken, so that the changes can be made in any order.
  pub readonly taken: AddressSet,
  pub readonly changes: List<Setting?>,
  pub readonly score: Score = Score {},  // relative to changing nothing
  before_trial: List<(Size, Setting)> = [],
  score_before_trial: Score = Score {},
}

pub fn Draft.new(rig: Rig) -> Draft {
  var nodes = rig.devices.map(device => Node {
    settings: device.settings(),
    may_change: may_change(device),
    effort: if device.needs_ladder { ladder_effort } else { 1 },
  })

  for link in rig.links {
    if rig.devices[link.first].run != rig.devices[link.second].run { continue }
    nodes[link.first].peers.push(link.second)
    nodes[link.second].peers.push(link.first)
  }

  var duplicates = List<Duplicate>()
  for found in rig.duplicates() {
    holders = found.holders.filter(index => rig.devices[index].address.reading.only() is not none)
    for holder in holders { nodes[holder].duplicate = duplicates.size }
    duplicates.push(Duplicate { holders, staying: holders.size })
  }

  Draft {
    nodes,
    duplicates,
    taken: AddressSet.of(rig.taken()),
    changes: rig.devices.map(_ => none),
  }
}

pub fn Draft.with_changes(rig: Rig, changes: [Setting?]) -> Draft {
  var draft = Draft(rig)
  for index, change in changes {
    if change is some(setting) { draft.move(index, setting) }
  }

  draft.keep_trial()
  draft
}

pub fn Draft.peers(self, index: Size) -> [Size] { @nodes[index].peers }

// What it takes to change the device.
pub fn Draft.effort(self, index: Size) -> Int { @nodes[index].effort }

// Whether the device may be changed, and hasn't been in this trial.
pub fn Draft.can_move(self, index: Size) -> Bool {
  @nodes[index].may_change and not @nodes[index].is_in_trial
}

// The setting on the sheet, of a device that may be changed.
pub fn Draft.original(self, index: Size) -> Setting { @nodes[index].settings[0] }

// The setting in this draft, of a device that may be changed.
pub fn Draft.current(self, index: Size) -> Setting { @changes[index] else @original(index) }

// The settings that any device may have, going by its sheet.
pub fn Draft.original_settings(self, index: Size) -> [Setting] { @nodes[index].settings }

// The settings that any device may have in this draft.
pub fn Draft.settings(self, index: Size) -> List<Setting> {
  if @changes[index] is some(setting) { [setting] } else { @nodes[index].settings }
}

// Whether a device with this setting and the peer would see each other, under every reading.
pub fn Draft.reaches(self, setting: Setting, peer: Size) -> Bool {
  if @changes[peer] is some(changed) { return see_each_other(setting, changed) }
  settings = @nodes[peer].settings
  not settings.is_empty() and settings.all(other => see_each_other(setting, other))
}

pub fn Draft.twins(self, index: Size) -> [Size] {
  if @nodes[index].duplicate is some(at) { @duplicates[at].holders } else { [] }
}

pub fn Draft.keeps_address(self, index: Size) -> Bool {
  @current(index).address == @original(index).address
}

// Whether another device in this draft has the address that this one has on the sheet.
pub fn Draft.is_contested(self, index: Size) -> Bool {
  at = @nodes[index].duplicate else return false
  @duplicates[at].staying > if @keeps_address(index) { 1 } else { 0 }
}

pub fn Draft.is_duplicated(self, index: Size) -> Bool {
  @keeps_address(index) and @is_contested(index)
}

// Changes a device as part of the trial. The address has to be its own, or one that isn't taken.
pub fn Draft.move(edit self, index: Size, setting: Setting) {
  require @can_move(index)

  @before_trial.push((index, @current(index)))
  @nodes[index].is_in_trial = true
  old_share = @share_of_score(index)
  @set(index, setting)
  @score = @score.minus(old_share.minus(@share_of_score(index)))
}

pub fn Draft.is_trial_empty(self) -> Bool { @before_trial.is_empty() }

pub fn Draft.is_trial_safe(self) -> Bool {
  @before_trial.all(((index, _)) => @peers(index).all(peer => {
    survives(@nodes[index].settings, @nodes[peer].settings, @changes[index], @changes[peer])
  }))
}

pub fn Draft.keep_trial(edit self) {
  while @before_trial.pop() is some((index, _)) { @nodes[index].is_in_trial = false }
  @score_before_trial = @score
}

pub fn Draft.undo_trial(edit self) {
  while @before_trial.pop() is some((index, setting)) {
    @set(index, setting)
    @nodes[index].is_in_trial = false
  }

  @score = @score_before_trial
}

fn Draft.set(edit self, index: Size, setting: Setting) {
  @count_address(index, is_held: false)
  @changes[index] = if setting == @original(index) { none } else { setting }
  @count_address(index, is_held: true)
}

fn Draft.count_address(edit self, index: Size, is_held: Bool) {
  address = @current(index).address
  if not @keeps_address(index) {
    @taken.mark(address, is_held)
  } else if @nodes[index].duplicate is some(at) {
    @duplicates[at].staying += if is_held { 1 } else { -1 }
  }
}

// The part of the score that depends on this device's setting.
fn Draft.share_of_score(self, index: Size) -> Score {
  setting = @current(index)
  failing = @peers(index).count(peer => not @reaches(setting, peer))
  Score {
    problems: failing + if @is_duplicated(index) { 1 } else { 0 },
    effort: if @changes[index] is none { 0 } else { @nodes[index].effort },
    typing: (if @keeps_address(index) { 0 } else { 2 })
      + (if setting.prefix == @original(index).prefix { 0 } else { 1 }),
  }
}
