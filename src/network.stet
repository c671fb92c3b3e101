// A simulated network of panels. Its caller decides when each message arrives and when each leader
// stops waiting, so messages can be lost, delayed, reordered and repeated.
import ./group { Group, PanelId }
import ./panel { Message, Notice, Panel, Reaction }
import ./timetable { Setting }
import ./verdict { Report, Verdict }
import ./wiring { Wiring }

pub data Envelope { from: PanelId, to: PanelId, message: Message }

pub type Network {
  pub readonly everyone: Group,
  pub readonly panels: List<Panel>,
  pub readonly wiring: Wiring,
  pub readonly in_flight: Deque<Envelope>,  // oldest first
}

pub fn Network.new(panel_count: Size) -> Network {
  everyone = Group.of(List.filled_by(panel_count, panel => panel))
  Network {
    everyone,
    panels: List.filled_by(panel_count, panel => Panel.new(panel, everyone)),
    wiring: Wiring.new(panel_count),
    in_flight: Deque(),
  }
}

pub fn Network.switch_off(edit self, panel: PanelId) {
  @wiring.set_power(panel, false)
  @panels[panel].lose_power()
}

pub fn Network.switch_on(edit self, panel: PanelId) { @wiring.set_power(panel, true) }

pub fn Network.split(edit self, parts: [Group]) { @wiring.split(parts) }

pub fn Network.request(edit self, leader: PanelId, change: Setting) {
  require @wiring.has_power(leader)

  reaction = @panels[leader].request(change)
  post(edit @in_flight, leader, reaction, @everyone)
}

pub fn Network.time_out(edit self, leader: PanelId) -> Notice? {
  reaction = @panels[leader].time_out()
  post(edit @in_flight, leader, reaction, @everyone)
  reaction.notice
}

// Hands a message to its recipient, if the wiring carries it. It stays in flight until it's
// discarded, so it can arrive any number of times.
pub fn Network.deliver(edit self, at: Size) -> Notice? {
  Envelope { from, to, message } = copy @in_flight[at]
  if not @wiring.carries(from, to) { return none }
  reaction = @panels[to].receive(from, message)
  post(edit @in_flight, to, reaction, @everyone)
  reaction.notice
}

pub fn Network.discard(edit self, at: Size) { @in_flight.remove(at) }

// What a leader would conclude if it heard from just this group now.
pub fn Network.verdict_on(self, group: Group) -> Verdict {
  Verdict.of(group.members.map(from => Report { from, memory: @panels[from].memory }))
}

fn post(edit in_flight: Deque<Envelope>, from: PanelId, reaction: Reaction, everyone: Group) {
  message = reaction.message else return
  for to in message.recipients(everyone) { in_flight.push_back(Envelope { from, to, message }) }
}
