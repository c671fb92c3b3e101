import random
import ./memory { Round }
import ./samples { morning, night }
import ./timetable { Setting }

// Messages arrive in a random order, and each has this chance of arriving again.
data Shuffle { seed: u64, repeat_chance: F64 }

// Goes on until nothing is in flight. With no shuffle, each message arrives once and in order.
fn Network.deliver_all(edit self, shuffle: Shuffle? = none) {
  var rng = random.new(shuffle?.seed else 0)
  while not @in_flight.is_empty() {
    at = if shuffle is none { 0 } else { rng.below(@in_flight.size) }
    _ = @deliver(at)
    will_repeat = shuffle is some(how) and rng.chance(how.repeat_chance)
    if not will_repeat { @discard(at) }
  }
}

fn Network.change(edit self, leader: PanelId, change: Change) {
  _ = @request(leader, change)
  @deliver_all()
  _ = @time_out(leader)
  @deliver_all()
}

fn Network.versions(self) -> List<Size> {
  @panels.map(panel => panel.memory.committed.timetable.version)
}

test "changes go on as the panels go dark one by one, down to the top-ranked one" {
  count = each(1..=9)
  var network = Network.new(count)
  for last in reverse 1..count {
    network.switch_off(last)
    network.change(last - 1, :set(morning))
  }

  expect network.versions() == List.filled_by(count, panel => count - 1 - panel)
}

test "the panels that come back first can't outvote the few that carried on" {
  var network = Network.new(5)
  network.split([Group.of([0, 1, 2])])
  network.change(0, :set(morning))
  network.split([Group.of([0, 1])])
  network.change(4, :set(night))
  expect network.versions() == [1, 1, 1, 0, 0]

  network.change(1, :set(night))
  expect network.versions() == [2, 2, 1, 0, 0]
}

test "a regroup shrinks the deciding group, and brings a repaired panel up to date" {
  var network = Network.new(3)
  network.switch_off(2)
  network.change(0, :set(morning))
  network.switch_off(1)
  network.change(0, :regroup)
  network.switch_on(2)
  network.change(2, :regroup)
  expect network.versions() == [3, 1, 3]
  expect network.panels.all(panel => panel.memory.committed.timetable.settings == [morning])
}

test "a new ranking can't let the other half go ahead too, but counts once it's committed" {
  var network = Network.new(4)
  network.split([Group.of([0, 1])])
  network.change(0, :set(morning))
  network.prefer(3)
  network.change(3, :set(night))
  expect network.versions() == [1, 1, 0, 0]

  network.split([])
  network.change(0, :regroup)
  network.split([Group.of([0, 1])])
  network.change(0, :set(night))
  network.change(2, :set(night))
  expect network.versions() == [2, 2, 3, 3]
}

test "when all the panels lead a change at once, just one is committed" (seed: u64) {
  var rng = random.new(seed), network = Network.new(4)
  for leader in 0..4 {
    network.prefer(leader)
    _ = network.request(leader, :set(Setting { ..morning, from: leader }))
  }

  for _ in 0..2 {
    network.deliver_all(Shuffle { seed: rng.next(), repeat_chance: 0.0 })
    for leader in 0..4 { _ = network.time_out(leader) }
  }

  expect network.versions() == [1, 1, 1, 1]
  expect network.panels.all(panel => {
    panel.memory.committed.top_ranked == panel.memory.committed.round.leader
  })

  settings = network.panels[0].memory.committed.timetable.settings
  expect network.panels.all(panel => panel.memory.committed.timetable.settings == settings)
}

// Each setting is for a new time of day, so a timetable shows its history.
fn random_change(edit rng: random.Rng, step: Size) -> Change {
  if rng.chance(0.3) { :regroup } else { :set(Setting { ..morning, from: step }) }
}

// Takes one random step.
fn Network.disturb(edit self, edit rng: random.Rng, step: Size) {
  panel = rng.below(@panels.size)
  match rng.below(100) {
    0 => @switch_off(panel)
    1..=4 => @switch_on(panel)
    5..=6 => @split([Group.of(@everyone.members.filter(_ => rng.chance(0.4)))])
    7 => _ = @time_out(panel)
    8 => if @wiring.has_power(panel) { _ = @request(panel, random_change(edit rng, step)) }
    9..=11 => @prefer(panel)
    else => if not @in_flight.is_empty() {
      at = rng.below(@in_flight.size)
      if rng.chance(0.95) { _ = @deliver(at) }
      if rng.chance(0.9) { @discard(at) }
    } else if @panels.find_where(each => each.task is not :idle) is some(leader) {
      _ = @time_out(leader)
    } else if @wiring.has_power(panel) {
      _ = @request(panel, random_change(edit rng, step))
    }
  }
}

test "through any faults there's one line of timetables, and a full repair revives it" (seed: u64) {
  var rng = random.new(seed)
  var network = Network.new(rng.between(2, 6)), commits = Map<Size, (Round, List<Setting>)>()
  for step in 0..600 {
    network.disturb(edit rng, step)
    for panel in network.panels {
      session = panel.memory.committed
      commit = (session.round, session.timetable.settings)
      expect commits.get_or_insert(session.timetable.version, commit) == commit
    }

    groups = network.wiring.connected_groups()
    expect groups.count(group => network.verdict_on(group).allows_change()) <= 1
  }

  network.split([])
  for panel in 0..network.panels.size { network.switch_on(panel) }

  // A leader that was still asking could start a later round, and overtake the last change.
  for panel in 0..network.panels.size { _ = network.time_out(panel) }
  last_change = Setting { ..night, from: 23 * 60 }
  network.change(rng.below(network.panels.size), :set(last_change))
  final = network.panels[0].memory.committed.timetable
  expect final.settings.has(last_change) and network.versions().all(each => each == final.version)
  for _, (_, settings) in commits { expect settings.all(setting => final.settings.has(setting)) }
}

// The proof of this only covers messages that arrive once and in order, as a script's do.
test "a change goes as its verdict says, though messages are shuffled and repeated" (seed: u64) {
  var rng = random.new(seed)
  var network = Network.new(rng.between(2, 6))
  for step in 0..rng.below(400) { network.disturb(edit rng, step) }
  for panel in 0..network.panels.size { _ = network.time_out(panel) }
  network.deliver_all(Shuffle { seed: rng.next(), repeat_chance: 0.2 })

  for verdict in network.verdicts() {
    members = verdict.group.members
    leader = members[rng.below(members.size)]
    var expected = network.versions()
    if verdict.allows_change() {
      for member in members { expected[member] = verdict.newest().timetable.version + 1 }
    }

    _ = network.request(leader, :set(night))
    network.deliver_all(Shuffle { seed: rng.next(), repeat_chance: 0.2 })
    _ = network.time_out(leader)
    network.deliver_all(Shuffle { seed: rng.next(), repeat_chance: 0.2 })
    expect network.versions() == expected
  }
}
