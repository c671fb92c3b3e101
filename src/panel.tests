import ./samples { memory_with, morning, new_panel, night, round, session }

// Panel 0, once it has asked for a change in round 1 and these panels have reported.
fn leader_hearing(reporters: [PanelId], attempts: [Session] = []) -> Panel {
  var leader = new_panel(0)
  _ = leader.handle(:requested(:set(night), Ranking.new(5)))
  for from in reporters {
    _ = leader.receive(from, :report(round(1), memory_with(attempts)))
  }

  leader
}

test "a leader commits only when every member has recorded its attempt" {
  var leader = leader_hearing([0, 1, 2])
  expect leader.handle(:timed_out).message is some(:attempt(attempt))
    and attempt.group.members == [0, 1, 2]
  for from in [0, 1, 1, 4] {
    expect leader.receive(from, :recorded(round(1))).message is none
  }

  expect leader.receive(2, :recorded(round(7))).message is none
  expect leader.receive(2, :recorded(round(1))).message is some(:commit(_))
}

test "a minority attempts nothing, however often its reports arrive" {
  var leader = leader_hearing([0, 1, 1, 1])
  expect leader.handle(:timed_out).message is none and leader.task is :idle
}

test "a report for another round doesn't count" {
  var leader = leader_hearing([])
  _ = leader.receive(1, :report(round(7), memory_with([])))
  expect leader.handle(:timed_out).notice is some(:unanswered)
}

test "a leader that gives up names those who didn't confirm" {
  var leader = leader_hearing([0, 1, 2])
  _ = leader.handle(:timed_out)
  _ = leader.receive(1, :recorded(round(1)))
  expect leader.handle(:timed_out).notice is some(:gave_up(_, silent)) and silent == [0, 2]
}

test "an outdated leader asks again, and builds on the attempt that it hears of" {
  var leader = leader_hearing([])
  expect leader.receive(1, :outdated(round(1), round(5))).message is some(:ask(again))
    and again == round(6)

  for from in 0..3 {
    _ = leader.receive(from, :report(round(6), memory_with([session(5, [0, 1, 2])])))
  }

  expect leader.handle(:timed_out).message is some(:attempt(attempt))
    and attempt.timetable.settings == [morning, night]
}

test "a promise and an attempt outlast a power cut" {
  var member = new_panel(1)
  _ = member.receive(0, :attempt(session(1, [0, 1, 2])))
  _ = member.receive(0, :ask(round(3)))
  _ = member.handle(:lost_power)
  expect member.receive(0, :attempt(session(2, [0, 1, 2]))).notice is some(:received(_, :declined))
  expect member.receive(0, :ask(round(2))).message is some(:outdated(_, _))
  expect member.receive(0, :ask(round(4))).message is some(:report(_, memory))
    and memory.attempts.map(attempt => attempt.round) == [round(1)]
}

test "an attempt's top-ranked panel is by the leader's ranking, even if it had to ask again" {
  var ranking = Ranking.new(5), leader = new_panel(0)
  for preferred in [2, 4] { ranking.prefer(preferred) }
  _ = leader.handle(:requested(:regroup, ranking))
  _ = leader.receive(1, :outdated(round(1), round(5)))
  for from in 0..3 { _ = leader.receive(from, :report(round(6), memory_with([]))) }
  expect leader.handle(:timed_out).message is some(:attempt(attempt)) and attempt.top_ranked == 2
}
