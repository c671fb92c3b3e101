// Values that the tests of several modules need. There are five panels, and each attempt here is
// made by a real one.
import ./group { Group, PanelId }
import ./memory { Memory, Round, Session }
import ./panel { Panel }
import ./ranking { Ranking }
import ./timetable { Setting }

pub const morning = Setting { from: 6 * 60, temperature: 21.0 }
pub const night = Setting { from: 22 * 60, temperature: 16.0 }

pub fn new_panel(id: PanelId) -> Panel { Panel.new(id, Group.of([0, 1, 2, 3, 4])) }

// A round that panel 0 leads.
pub fn round(number: Size) -> Round { Round { number, leader: 0 } }

// The memory of a panel that has recorded these attempts since it was installed.
pub fn memory_with(attempts: [Session]) -> Memory {
  var remembered = new_panel(0).memory
  for attempt in attempts { remembered.record(attempt) }
  remembered
}

// An attempt at timetable 1, in the round with this number. Its leader has tried in each round
// before that too. The member that's listed first leads it, and is top-ranked.
pub fn session(number: Size, members: [PanelId]) -> Session {
  var leader = new_panel(members[0])
  for _ in 1..number { _ = lead(edit leader, members, memory_with([])) }
  lead(edit leader, members, memory_with([]))
}

// The attempt that the members make next, if this is what each of them remembers.
pub fn session_after(memory: Memory, members: [PanelId]) -> Session {
  latest = memory.attempts.last() else memory.committed
  var leader = new_panel(members[0])
  _ = leader.handle(:heard(latest.round.leader, :ask(latest.round)))
  lead(edit leader, members, memory)
}

fn lead(edit leader: Panel, members: [PanelId], memory: Memory) -> Session {
  var ranking = Ranking.new(5)
  ranking.prefer(leader.id)
  _ = leader.handle(:requested(:set(morning), ranking))
  for from in members {
    _ = leader.handle(:heard(from, :report(leader.promised, memory)))
  }

  some(:attempt(attempt)) =
    leader.handle(:timed_out).message else panic("a sample's group may make changes")
  attempt
}
