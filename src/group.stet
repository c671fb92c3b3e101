// Groups of panels, and the rule for when one group may succeed another.

// A panel's place in the `panels` line.
pub type PanelId = Size

pub type Group { pub readonly members: List<PanelId> }
  // The members are in that order, and none is there twice.
  claim every j in 0..@members.size {
    every i in 0..j { @members[i] < @members[j] }
  }

// How much of an earlier group is present.
pub table Share    | is_enough: Bool {
  majority         | true
  half_with_top    | true
  half_without_top | false
  minority         | false
}

pub fn Group.of(panels: [PanelId]) -> Group {
  claim every panel: PanelId { result.has(panel) == panels.has(panel) }

  var members = copy panels
  members.sort()
  members.dedup()
  Group { members }
}

pub fn Group.has(self, panel: PanelId) -> Bool { @members.has(panel) }

pub spec fn Group.only(self, is_kept: fn(PanelId) -> Bool) -> Group {
  Group { members: @members.filter(is_kept) }
}

pub fn Group.votes_from(self, earlier: Group) -> Size {
  earlier.members.count(panel => @has(panel))
}

// `top` is the earlier group's top-ranked panel.
pub fn Group.share_of(self, earlier: Group, top: PanelId) -> Share {
  claim result.is_enough == @satisfies(earlier, top)

  present = @votes_from(earlier)
  absent = earlier.members.size - present
  if present > absent { return :majority }
  if present < absent { return :minority }
  if earlier.has(top) and @has(top) { :half_with_top } else { :half_without_top }
}

// It has more than half of the earlier group, or exactly half, with its top-ranked panel.
pub spec fn Group.satisfies(self, earlier: Group, top: PanelId) -> Bool {
  opaque
  twice_present = 2 * earlier.members.count(panel => @members.has(panel))
  has_top = earlier.members.has(top) and @members.has(top)
  twice_present > earlier.members.size or (twice_present == earlier.members.size and has_top)
}

// A group that has the top-ranked panel can lose any other one.
pub proof fn survives_one_loss(earlier: Group, top: PanelId, rest: Group, lost: PanelId) {
  require earlier.has(top), lost != top
  require every panel in earlier.members { panel == lost or rest.has(panel) }
  claim rest.satisfies(earlier, top)

  // At worst that leaves one of two, and then the top-ranked panel breaks the tie.
  prove earlier.members.count(panel => not rest.members.has(panel)) <= 1
}

pub proof fn same_members(a: Group, b: Group) {
  require every panel: PanelId { a.has(panel) == b.has(panel) }
  claim a == b
}

// Two groups that both satisfy an earlier one have one of its panels in common.
pub proof fn successors_overlap(a: Group, b: Group, earlier: Group, top: PanelId) {
  require a.satisfies(earlier, top), b.satisfies(earlier, top)
  claim any panel in earlier.members { a.has(panel) and b.has(panel) }
}
