// Regroups, both those that are entered by hand and the automatic ones.
import server/scenarios
import ./main { expect_transcript }

test "a regroup is entered, refused and committed as a change is" with scenarios {
  expect_transcript("by_hand")
}

test "an interrupted regroup binds groups as a change does" with scenarios {
  expect_transcript("interrupted_regroup")
}

test "automatic regroups follow the buildings down to one, and back" with scenarios {
  expect_transcript("going_dark")
}

test "an automatic regroup waits for resume" with scenarios {
  expect_transcript("waits_for_resume")
}

test "an automatic regroup is rid of a failed attempt" with scenarios {
  expect_transcript("failed_attempt")
}

test "only a group that may make changes regroups by itself" with scenarios {
  expect_transcript("too_many_at_once")
}

test "a panel that missed a commit catches up, just once" with scenarios {
  expect_transcript("missed_commit")
}
