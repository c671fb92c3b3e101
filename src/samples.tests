// Values that the tests of several modules need.
import ./group { Group, PanelId }
import ./memory { Memory, Round, Session }
import ./timetable { Setting, Timetable }

pub const morning = Setting { from: 6 * 60, temperature: 21.0 }
pub const night = Setting { from: 22 * 60, temperature: 16.0 }

pub fn round(number: Size) -> Round { Round { number, leader: 0 } }

// The member that's listed first is the top-ranked one.
pub fn session(number: Size, members: [PanelId]) -> Session {
  Session {
    round: round(number),
    group: Group.of(members),
    top_ranked: members[0],
    timetable: Timetable.blank().with_change(:set(morning)),
  }
}

// The memory of one of five panels, which has recorded these attempts since it was installed.
pub fn memory_with(attempts: [Session]) -> Memory {
  var remembered = Memory.new(Group.of([0, 1, 2, 3, 4]))
  for attempt in attempts { remembered.record(attempt) }
  remembered
}
