// The heating timetable that the panels vote on.

pub type MinuteOfDay = Int where 0 <= it < 24 * 60
pub type Celsius = Decimal(1)

// From this time of day, heat to this temperature. A change to the timetable is one setting.
pub data Setting { from: MinuteOfDay, temperature: Celsius }

pub type Timetable {
  pub readonly version: Size,
  pub readonly settings: List<Setting>,  // in order of time
  // Every change that led to this timetable, oldest first. No panel stores or sends it.
  pub readonly history: ProofOnly<List<Setting>>,
}
  claim @version == @history.size
  claim @settings == settings_after(@history)

// Each change replaces the setting for its own time of day, and leaves the others.
pub spec fn settings_after(history: [Setting]) -> [Setting] {
  claim every setting in result { history.has(setting) }

  change = history.last() else return []
  before = settings_after(history[..history.size - 1])
  before.filter(setting => setting.from < change.from)
    + [change]
    + before.filter(setting => setting.from > change.from)
}

pub fn Timetable.blank() -> Timetable {
  claim result.history.is_empty()

  Timetable { version: 0, settings: [], history: proof_only([]) }
}

pub fn Timetable.with_change(self, change: Setting) -> Timetable {
  claim result.history == @history + [change]

  earlier = @settings.filter(setting => setting.from < change.from)
  later = @settings.filter(setting => setting.from > change.from)
  Timetable {
    version: @version + 1,
    settings: earlier + [change] + later,
    history: proof_only(@history + [change]),
  }
}

// It's the earlier timetable, or comes from it by further changes.
pub spec fn Timetable.builds_on(self, earlier: Timetable) -> Bool {
  earlier.history.is_prefix_of(@history)
}

// No change is in its history more often than it's among these.
pub spec fn Timetable.is_made_from(self, changes: [Setting]) -> Bool {
  every change: Setting { @history.count_of(change) <= changes.count_of(change) }
}

pub proof fn settings_were_entered(timetable: Timetable, changes: [Setting]) {
  require timetable.is_made_from(changes)
  claim every setting in timetable.settings { changes.has(setting) }
}
