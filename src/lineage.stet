// The rounds of the unresolved attempts that a timetable has carried forward. A panel may hear of
// an attempt and of nothing that led to it, so each one has its whole lineage.
import ./memory { Round }

// The newest comes first. Copies share their links, so a long lineage costs no more to send.
pub type Lineage { newest: Frozen<Link>? }

data Link { round: Round, earlier: Lineage }

pub fn Lineage.new() -> Lineage { Lineage { newest: none } }

// The round has to be later than all that it has.
pub fn Lineage.followed_by(self, round: Round) -> Lineage {
  Lineage { newest: Frozen.of(Link { round, earlier: self }) }
}

pub fn Lineage.has(self, round: Round) -> Bool {
  claim result == @lists(round)

  var rest = self
  while rest.newest is some(link) {
    if link.round <= round { return link.round == round }
    rest = link.earlier
  }

  false
}

pub spec fn Lineage.lists(self, round: Round) -> Bool {
  link = @newest else return false
  link.round == round or (round < link.round and link.earlier.lists(round))
}
