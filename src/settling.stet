// The terms that claims use for how far the panels have caught up. Each rests on one above it.
//
// - A group is *unanimous* if its members hold the same commit, and remember no attempt.
// - It's *settled* if, besides, just they decided that commit, and its tie goes by today's ranking.
// - A network is *up to date* if the group that may make changes, if there is one, is settled.
// - Automatic regrouping *keeps up* if the network is up to date whenever nothing is paused.
// - A network is *in step* if it has no split, and the panels with power are a settled group that
//   includes the top-ranked one. So it's up to date, and there is a group that may make changes.
import ./group { Group, PanelId }
import ./memory { Memory }
import ./network { Network, is_entitled }
import ./ranking { Ranking }

// Every member has committed just what this panel has, and remembers no attempt.
pub spec fn is_unanimous(group: Group, memories: [Memory], panel: PanelId) -> Bool {
  some(own) = memories.get(panel) else return false
  every id in group.members {
    memories.get(id) is some(memory)
      and memory.committed == own.committed
      and memory.attempts.is_empty()
  }
}

pub spec fn is_settled(group: Group, memories: [Memory], ranking: Ranking) -> Bool {
  every id in group.members {
    is_unanimous(group, memories, id)
      and memories[id].committed.group == group
      and ranking.top_of(group) == memories[id].committed.top_ranked
  }
}

pub spec fn needs_regroup(network: Network, panel: PanelId) -> Bool {
  is_entitled(network, panel)
    and not is_settled(network.group_of(panel), network.memories(), network.ranking)
}

pub spec fn is_up_to_date(network: Network) -> Bool {
  every panel: PanelId { not needs_regroup(network, panel) }
}

// What rule 6 of NOTES.md says of automatic regrouping.
pub spec fn keeps_up(network: Network, is_automatic: Bool) -> Bool {
  not is_automatic or not network.in_flight.is_empty() or is_up_to_date(network)
}

pub spec fn is_in_step(network: Network, top: PanelId) -> Bool {
  network.wiring.is_on(top)
    and ranks_first_with_no_split(network, top)
    and is_settled(network.group_of(top), network.memories(), network.ranking)
}

pub spec fn ranks_first_with_no_split(network: Network, top: PanelId) -> Bool {
  network.ranking.order.first() == top
    and every id in 0..network.panels.size { network.wiring.links(top, id) }
}
