// Which panels have power, and which of them can hear each other.
import ./group { Group, PanelId }

type Socket { has_power: Bool, segment: Size }

pub type Wiring { sockets: List<Socket> }

pub fn Wiring.new(panel_count: Size) -> Wiring {
  Wiring { sockets: List.filled(panel_count, Socket { has_power: true, segment: 0 }) }
}

pub fn Wiring.has_power(self, panel: PanelId) -> Bool { @sockets[panel].has_power }

pub fn Wiring.set_power(edit self, panel: PanelId, has_power: Bool) {
  @sockets[panel].has_power = has_power
}

// Replaces any earlier split. The panels that aren't in any part stay connected to each other.
pub fn Wiring.split(edit self, parts: [Group]) {
  for edit socket in @sockets { socket.segment = 0 }
  for index, part in parts {
    for panel in part.members { @sockets[panel].segment = index + 1 }
  }
}

// A message that has been sent can arrive even if its sender has lost power since.
pub fn Wiring.carries(self, from: PanelId, to: PanelId) -> Bool {
  @has_power(to) and @sockets[from].segment == @sockets[to].segment
}

// The groups of powered panels that can hear each other, in order of their top-ranked panels.
pub fn Wiring.connected_groups(self) -> List<Group> {
  var by_segment = Map<Size, List<PanelId>>()
  for panel, socket in @sockets {
    if socket.has_power { by_segment.get_or_insert(socket.segment, []).push(panel) }
  }

  by_segment.map((_, panels) => Group.of(panels))
}
