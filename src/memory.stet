// What a panel keeps on disk about changes, committed or only attempted.
import ./group { Group, PanelId }
import ./lineage { Lineage }
import ./timetable { Timetable }

// A leader starts a new round whenever it asks the panels what they remember. A round leads to at
// most one attempt, and so identifies it. The leader's id breaks ties between numbers.
pub data Round { number: Size, leader: PanelId }

pub Round is Ordered

// A timetable, and the group that took part in deciding it. The member that breaks a tie between
// that group's halves is decided with it, so that both halves always agree on which one it is.
//
// Each attempt is built on one parent: its group's newest unresolved attempt, or else the last
// commit. Its `ancestors` are that parent, the parent's parent, and so on back to the installation.
// Its `lineage` has just those of them that were unresolved when they were built on. Only those
// can ever be called failed, so a warning needs no more, as warnings.stet proves.
pub data Session {
  round: Round,
  group: Group,
  top_ranked: PanelId,
  timetable: Timetable,
  try_number: Int,                    // among its leader's attempts at this timetable's number
  ancestors: ProofOnly<List<Round>>,  // for claims alone, so no panel stores or sends it
  lineage: Lineage,                   // stored and sent with the rest
}

// Directly, or through other sessions.
pub spec fn Session.is_built_on(self, round: Round) -> Bool { @ancestors.has(round) }

// It comes after that round, and leaves its attempt out.
pub spec fn Session.passes_over(self, round: Round) -> Bool {
  round < @round and not @is_built_on(round)
}

pub type Memory {
  pub readonly committed: Session,
  pub readonly attempts: List<Session>,  // recorded since then, and not known to be committed
}
  claim every attempt in @attempts { attempt.round > @committed.round }

// The round in which the panels were installed. It comes before any that a panel leads.
pub const installation = Round { number: 0, leader: 0 }

pub fn Memory.new(everyone: Group) -> Memory {
  installed = Session {
    round: installation,
    group: everyone,
    top_ranked: 0,
    timetable: Timetable.blank(),
    try_number: 1,
    ancestors: proof_only([]),
    lineage: Lineage.new(),
  }

  Memory { committed: installed, attempts: [] }
}

// Whether it has this round's attempt, or a commit that makes the attempt unnecessary.
pub fn Memory.covers(self, round: Round) -> Bool {
  round <= @committed.round or @attempts.any(attempt => attempt.round == round)
}

pub spec fn Memory.covers_all_of(self, other: Memory) -> Bool {
  every round: Round { not other.covers(round) or @covers(round) }
}

pub spec fn Memory.has_nothing_after(self, round: Round) -> Bool {
  @committed.round <= round and every attempt in @attempts { attempt.round <= round }
}

pub fn Memory.record(edit self, attempt: Session) {
  claim @covers(attempt.round)
  claim @covers_all_of(old self)
  claim @committed == old @committed

  if not @covers(attempt.round) { @attempts.push(attempt) }
}

// Ignores a commit that arrives after a later one.
pub fn Memory.commit(edit self, session: Session) {
  claim @covers_all_of(old self)
  claim @committed == if session.round > old @committed.round { session } else { old @committed }

  if session.round <= @committed.round { return }
  @committed = session
  @attempts.retain(attempt => attempt.round > session.round)
}
