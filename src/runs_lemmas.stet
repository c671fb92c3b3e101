// The lemmas behind the promises in runs.stet.
part of simulation

proof fn regroup_passes_over(
  was: Network,
  now: Network,
  later: Network,
  leader: PanelId,
  verdict: Verdict,
) {
  require was.wiring.is_on(leader), was.is_verdict_on(was.group_of(leader), verdict)
  require is_granted(now, was, leader, :regroup, none), later.follows(now)
  claim is_rid_of_failures(later, verdict)

  prove was.group_of(leader).has(leader)
  prove every failure in verdict.failed {
    every id, panel in later.panels {
      if not verdict.carries_forward(failure) {
        panel.memory.committed.round != failure.attempt.round
          and not panel.memory.committed.is_built_on(failure.attempt.round)
      }
    }
  } by {
    stays_passed_over(now, later, leader, id, failure.attempt.round)
  }
}

proof fn whole_group_commits(was: Network, now: Network, leader: PanelId, change: Change) {
  require was.group_of(leader) == was.everyone, now.panels.size == was.panels.size
  require is_granted(now, was, leader, change, none)
  claim all_have_committed(now, was, change)
}

// A regroup could carry an unresolved attempt forward. But one that `prefer` starts is in a group
// that was settled until then, and so remembers none.
proof fn reranking_keeps_settings(was: Network, now: Network, panel: PanelId, is_automatic: Bool) {
  require plays_out(:prefer(panel), is_automatic, was, now)
  require keeps_up(was, is_automatic)
  claim keeps_settings(now, was)

  prove every between: Network {
    every leader: PanelId {
      if carries_out(:prefer(panel), was, between)
          and is_up_to_date(was)
          and has_regrouped(between, now, leader) {
        keeps_settings(now, was)
      }
    }
  } by {
    prove between.memories() == was.memories()
    same_members(between.group_of(leader), was.group_of(leader))
    unanimous_regroup_keeps_settings(between, now, leader)
  }
}

proof fn unanimous_regroup_keeps_settings(was: Network, now: Network, leader: PanelId) {
  require has_regrouped(was, now, leader),
    is_unanimous(was.group_of(leader), was.memories(), leader)
  claim keeps_settings(now, was)

  prove every attempt: Session {
    if is_attempt_at(attempt, was, leader, :regroup) and is_complete(attempt, now.memories()) {
      keeps_settings(now, was)
    }
  } by {
    complete_is_settled(now, attempt)
    prove attempt.timetable.settings == was.panels[leader].memory.committed.timetable.settings
  }
}
