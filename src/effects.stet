// What each of a script's instructions does to the network, before any automatic regroup.
part of simulation

pub spec fn carries_out(instruction: Instruction, was: Network, now: Network) -> Bool {
  has_effect(instruction, was, now)
    and now.attempted == was.attempted + allowed_by(instruction, was)
    and rewires(instruction, was.wiring, now.wiring)
    and reranks(instruction, was.ranking, now.ranking)
    and spares_paused_changes(instruction, was, now)
}

// A change goes through just if its group meets rules 3 and 4, and `resume` finishes the paused
// ones. No other instruction, and so no power cut, alters what a panel has on disk, or what is
// paused.
pub spec fn has_effect(instruction: Instruction, was: Network, now: Network) -> Bool {
  match instruction {
    :change(leader, change, until) => if is_entitled(was, leader) {
      is_granted(now, was, leader, change, until)
    } else {
      is_refused(now, was)
    }
    :resume => completes_attempts(now, was) and now.in_flight.is_empty()
    :off(_) | :on(_) | :split(_) | :join | :prefer(_) | :auto(_) | :status =>
      keeps_disks(now, was) and now.in_flight.items() == was.in_flight.items()
  }
}

// The change that the instruction enters, unless it's refused.
pub spec fn allowed_by(instruction: Instruction, network: Network) -> [Change] {
  :change(leader, change, _) = instruction else return []
  if is_entitled(network, leader) { [change] } else { [] }
}

pub spec fn keeps_disks(now: Network, was: Network) -> Bool {
  now.panels.size == was.panels.size and every id, panel in now.panels {
    panel.memory == was.panels[id].memory and panel.promised == was.panels[id].promised
  }
}

// Power and links change only as the instruction says.
pub spec fn rewires(instruction: Instruction, was: Wiring, now: Wiring) -> Bool {
  match instruction {
    :off(group) => now.has_links_of(was)
      and every id: PanelId { now.is_on(id) == (was.is_on(id) and not group.has(id)) }
    :on(group) => now.has_links_of(was)
      and every id: PanelId { now.is_on(id) == (was.is_on(id) or group.has(id)) }
    :split(parts) => now.has_power_of(was) and (not are_apart(parts) or now.is_split_into(parts))
    :join => now.has_power_of(was) and now.is_split_into([])
    :change(_, _, _) | :prefer(_) | :auto(_) | :resume | :status => now == was
  }
}

// Only `prefer` changes the ranking. It moves its panel to the top, and the others keep their
// order.
pub spec fn reranks(instruction: Instruction, was: Ranking, now: Ranking) -> Bool {
  :prefer(panel) = instruction else return now == was
  now.order == [panel] + was.order.filter(other => other != panel)
}

// A paused change waits for `resume`, unless a member loses power or is asked about another change.
pub spec fn spares_paused_changes(instruction: Instruction, was: Network, now: Network) -> Bool {
  every attempt: Session {
    if is_paused(attempt, was) and not disturbs(instruction, attempt.group, was.wiring) {
      is_paused(attempt, now)
    }
  }
}

pub spec fn disturbs(instruction: Instruction, group: Group, wiring: Wiring) -> Bool {
  match instruction {
    :off(dark) => any id in group.members { dark.has(id) }
    :change(leader, _, _) => any id in group.members { wiring.links(leader, id) }
    :resume => true
    :on(_) | :split(_) | :join | :prefer(_) | :auto(_) | :status => false
  }
}

proof fn others_stay_paused(instruction: Instruction, was: Network, now: Network) {
  require now.panels.size == was.panels.size
  require was.in_flight.items().is_prefix_of(now.in_flight.items())
  require every id, panel in now.panels {
    identical(panel, was.panels[id])
      or instruction is :off(dark) and dark.has(id)
      or instruction is :change(leader, _, _) and was.wiring.links(leader, id)
  }

  claim spares_paused_changes(instruction, was, now)

  prove every attempt: Session {
    if is_paused(attempt, was) and not disturbs(instruction, attempt.group, was.wiring) {
      is_paused(attempt, now)
    }
  } by {
    stays_under_way(attempt, was.panels, waiting(was, 0), now.panels, waiting(now, 0))
  }
}
