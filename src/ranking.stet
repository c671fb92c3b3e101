// How the superintendent ranks the panels. It's only used for what is decided from now on.
import ./group { Group, PanelId }

pub type Ranking { pub readonly order: List<PanelId> }  // the top-ranked panel first

// The ranking of the `panels` line.
pub fn Ranking.new(panel_count: Size) -> Ranking {
  claim result.order.size == panel_count and every place, panel in result.order { panel == place }

  Ranking { order: List.filled_by(panel_count, panel => panel) }
}

pub fn Ranking.prefer(edit self, panel: PanelId) {
  claim @order == [panel] + (old @order).filter(other => other != panel)

  @order.retain(other => other != panel)
  @order.insert(0, panel)
}

// The member that comes before all the others.
pub fn Ranking.top_of(self, group: Group) -> PanelId? {
  claim (result is none) == not @order.any(panel => group.has(panel))
  claim if result is some(top) {
    group.has(top) and any place in 0..@order.size {
      @order[place] == top and every above in @order[..place] { not group.has(above) }
    }
  }

  @order.first_where(panel => group.has(panel))
}
