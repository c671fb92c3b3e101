// What automatic regrouping adds to an instruction.
part of simulation

// The instruction does all that it otherwise would, and only then may a regroup follow.
pub spec fn plays_out(
  instruction: Instruction,
  is_automatic: Bool,
  was: Network,
  now: Network,
) -> Bool {
  any between: Network {
    carries_out(instruction, was, between)
      and if may_regroup(instruction, is_automatic) {
        catches_up(between, now)
      } else {
        identical(now, between)
      }
  }
}

pub spec fn may_regroup(instruction: Instruction, is_automatic: Bool) -> Bool {
  is_automatic
    and instruction is :auto(true) | :off(_) | :on(_) | :split(_) | :join | :resume | :prefer(_)
}

// If nothing is paused and a group is out of date, it regroups. Otherwise nothing happens at all.
pub spec fn catches_up(was: Network, now: Network) -> Bool {
  if was.in_flight.is_empty() and not is_up_to_date(was) {
    any leader: PanelId { has_regrouped(was, now, leader) }
  } else {
    identical(now, was)
  }
}

// The top-ranked member of a group that needed a regroup has led just one, to the end.
pub spec fn has_regrouped(was: Network, now: Network, leader: PanelId) -> Bool {
  needs_regroup(was, leader)
    and was.ranking.top_of(was.group_of(leader)) == leader
    and is_granted(now, was, leader, :regroup, none)
    and spares_others(now, was, leader)
    and now.attempted == was.attempted + [Change.regroup]
    and now.wiring == was.wiring
    and now.ranking == was.ranking
    and now.in_flight.is_empty()
}

// A change that has ended leaves its group settled, and every other group as it was.
proof fn change_settles_its_group(
  was: Network,
  now: Network,
  leader: PanelId,
  change: Change,
  until: Stage?,
) {
  require was.wiring.is_on(leader), is_granted(now, was, leader, change, until)
  require spares_others(now, was, leader), now.wiring == was.wiring, now.in_flight.is_empty()
  require now.ranking == was.ranking
  claim every panel: PanelId {
    if needs_regroup(now, panel) {
      needs_regroup(was, panel) and not was.wiring.links(leader, panel)
    }
  }

  nothing_left_to_deliver(now, 0)
  prove every attempt: Session {
    if is_complete(attempt, now.memories())
        and now.ranking.top_of(attempt.group) == attempt.top_ranked {
      is_settled(attempt.group, now.memories(), now.ranking)
    }
  } by {
    complete_is_settled(now, attempt)
  }

  prove every panel: PanelId {
    if needs_regroup(now, panel) {
      needs_regroup(was, panel) and not was.wiring.links(leader, panel)
    }
  } by {
    if needs_regroup(now, panel) {
      same_members(now.group_of(panel), was.group_of(panel))
      if was.wiring.links(leader, panel) {
        same_members(was.group_of(panel), was.group_of(leader))
      } else {
        only_members_matter(was.group_of(panel), was.memories(), now.memories(), now.ranking)
      }
    }
  }
}

proof fn complete_is_settled(network: Network, attempt: Session) {
  require is_complete(attempt, network.memories())
  require network.ranking.top_of(attempt.group) == attempt.top_ranked
  claim is_settled(attempt.group, network.memories(), network.ranking)

  prove every id in attempt.group.members { network.panels[id].memory.attempts.is_empty() }
}

proof fn only_members_matter(group: Group, was: [Memory], now: [Memory], ranking: Ranking) {
  require was.size == now.size, every id in group.members { was.get(id) == now.get(id) }
  claim may_change(group, now) == may_change(group, was)
  claim is_settled(group, now, ranking) == is_settled(group, was, ranking)
}

// The verdicts that allow a change are those on the entitled groups.
proof fn verdicts_show_entitlement(network: Network, verdicts: [Verdict]) {
  require network.are_verdicts_on_connected_groups(verdicts)
  claim every verdict in verdicts {
    every panel in verdict.group.members { network.group_of(panel) == verdict.group }
  }

  claim every panel: PanelId {
    is_entitled(network, panel)
      == any verdict in verdicts { verdict.is_satisfied() and verdict.group.has(panel) }
  }

  prove every verdict in verdicts {
    every panel in verdict.group.members { network.group_of(panel) == verdict.group }
  } by {
    same_members(network.group_of(panel), verdict.group)
  }
}
