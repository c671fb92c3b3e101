// Which panels have power, and which of them can hear each other.
import ./group { Group, PanelId }

type Socket { has_power: Bool, segment: Size }

pub type Wiring { sockets: List<Socket> }

pub spec fn Wiring.panel_count(self) -> Size { @sockets.size }

pub spec fn Wiring.is_on(self, panel: PanelId) -> Bool {
  panel < @sockets.size and @sockets[panel].has_power
}

// No split lies between them, whether or not they have power.
pub spec fn Wiring.links(self, a: PanelId, b: PanelId) -> Bool {
  a < @sockets.size and b < @sockets.size and @sockets[a].segment == @sockets[b].segment
}

pub spec fn Wiring.reaches(self, from: PanelId, to: PanelId) -> Bool {
  @is_on(to) and @links(from, to)
}

// The group is just this panel and the others that can exchange messages with it.
pub spec fn Wiring.is_group_of(self, panel: PanelId, group: Group) -> Bool {
  @is_on(panel) and every other: PanelId { group.has(other) == @reaches(panel, other) }
}

pub spec fn Wiring.has_power_of(self, other: Wiring) -> Bool {
  every panel: PanelId { @is_on(panel) == other.is_on(panel) }
}

pub spec fn Wiring.has_links_of(self, other: Wiring) -> Bool {
  every a: PanelId {
    every b: PanelId { @links(a, b) == other.links(a, b) }
  }
}

// Two panels are linked just if they're in the same part, or are both in none.
pub spec fn Wiring.is_split_into(self, parts: [Group]) -> Bool {
  every a in 0..@sockets.size {
    every b in 0..@sockets.size {
      @links(a, b) == every part in parts { part.has(a) == part.has(b) }
    }
  }
}

pub fn Wiring.new(panel_count: Size) -> Wiring {
  claim result.panel_count() == panel_count
  claim every a in 0..panel_count {
    result.is_on(a) and every b in 0..panel_count { result.links(a, b) }
  }

  Wiring { sockets: List.filled(panel_count, Socket { has_power: true, segment: 0 }) }
}

pub fn Wiring.has_power(self, panel: PanelId) -> Bool { @sockets[panel].has_power }

pub fn Wiring.set_power(edit self, panel: PanelId, has_power: Bool) {
  claim @panel_count() == (old self).panel_count()
  claim every a: PanelId {
    @is_on(a) == if a == panel { has_power } else { (old self).is_on(a) }
  }

  claim @has_links_of(old self)

  @sockets[panel].has_power = has_power
}

// Replaces any earlier split. The panels that aren't in any part stay connected to each other.
pub fn Wiring.split(edit self, parts: [Group]) {
  claim @panel_count() == (old self).panel_count()
  claim @has_power_of(old self)
  claim if are_apart(parts) { @is_split_into(parts) }

  for edit socket in @sockets { socket.segment = 0 }
  for index, part in parts {
    for done, member in part.members {
      invariant every panel, socket in @sockets {
        if part.members[..done].has(panel) {
          socket.segment == index + 1
        } else {
          is_segment_of(panel, socket.segment, parts[..index])
        }
      }

      @sockets[member].segment = index + 1
    }
  }
}

// Each part has a segment of its own, and segment 0 is for the panels that are in none.
spec fn is_segment_of(panel: PanelId, segment: Size, parts: [Group]) -> Bool {
  if segment == 0 {
    return every part in parts { not part.has(panel) }
  }

  segment <= parts.size and parts[segment - 1].has(panel)
}

// No panel is in two of the groups.
pub spec fn are_apart(groups: [Group]) -> Bool {
  every j in 0..groups.size {
    every i in 0..j {
      every panel in groups[i].members { not groups[j].has(panel) }
    }
  }
}

// A message that has been sent can arrive even if its sender has lost power since.
pub fn Wiring.carries(self, from: PanelId, to: PanelId) -> Bool {
  claim result == @reaches(from, to)

  @has_power(to) and @sockets[from].segment == @sockets[to].segment
}

// The groups of powered panels that can hear each other, in order of their first members.
pub fn Wiring.connected_groups(self) -> List<Group> {
  claim are_apart(result)
  claim every group in result {
    not group.members.is_empty() and every panel in group.members { @is_group_of(panel, group) }
  }

  claim every panel: PanelId {
    @is_on(panel) == any group in result { group.has(panel) }
  }

  var by_segment = Map<Size, List<PanelId>>()
  for panel, socket in @sockets {
    invariant every segment, panels in by_segment {
      not panels.is_empty() and every each in panels {
        each < panel and @is_on(each) and @sockets[each].segment == segment
      }
    }

    invariant every each in 0..panel {
      not @is_on(each)
        or by_segment.get(@sockets[each].segment) is some(panels) and panels.has(each)
    }

    if socket.has_power { by_segment.get_or_insert(socket.segment, []).push(panel) }
  }

  by_segment.map((_, panels) => Group.of(panels))
}
