// How the superintendent ranks the panels now. It picks the panel that breaks a tie over each new
// change, and the leader of an automatic regroup. Explanations use it too, to say when an earlier
// change's panel is only "formerly top-ranked". It never alters how an earlier change's tie goes.
import ./group { Group, PanelId }

pub type Ranking { pub readonly order: List<PanelId> }  // the top-ranked panel first

// The ranking of the `panels` line.
pub fn Ranking.new(panel_count: Size) -> Ranking {
  claim result.order.size == panel_count and every place, panel in result.order { panel == place }

  Ranking { order: List.filled_by(panel_count, panel => panel) }
}

pub fn Ranking.prefer(edit self, panel: PanelId) {
  claim @order == [panel] + (old @order).filter(other => other != panel)

  @order.retain(other => other != panel)
  @order.insert(0, panel)
}

// The member that comes before all the others.
pub fn Ranking.top_of(self, group: Group) -> PanelId? {
  claim (result is none) == not @order.any(panel => group.has(panel))
  claim if result is some(top) {
    group.has(top) and any place in 0..@order.size {
      @order[place] == top and every above in @order[..place] { not group.has(above) }
    }
  }

  @order.first_where(panel => group.has(panel))
}
