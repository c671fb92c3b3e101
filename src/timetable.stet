// The heating timetable that the panels vote on.

pub type MinuteOfDay = Int where 0 <= it < 24 * 60
pub type Degrees = Decimal(1)
pub type Celsius = Degrees where 0 <= it <= 40

// From this time of day, heat to this temperature.
pub data Setting { from: MinuteOfDay, temperature: Celsius }

// What the panels vote on. A regroup sets nothing, so it only renews the group that decides.
pub type Change = set(Setting) | regroup

pub type Timetable {
  pub readonly version: Size,
  pub readonly settings: List<Setting>,  // in order of time
  // Every change that led to this timetable, oldest first. No panel stores or sends it.
  pub readonly history: ProofOnly<List<Change>>,
}
  claim @version == @history.size
  claim @settings == settings_after(@history)

// Each new setting replaces the one for its own time of day, and leaves the others.
pub spec fn settings_after(history: [Change]) -> [Setting] {
  claim every setting in result { history.has(:set(setting)) }

  change = history.last() else return []
  before = settings_after(history[..history.size - 1])
  :set(added) = change else return before
  before.filter(setting => setting.from < added.from)
    + [added]
    + before.filter(setting => setting.from > added.from)
}

pub fn Timetable.blank() -> Timetable {
  claim result.history.is_empty()

  Timetable { version: 0, settings: [], history: proof_only([]) }
}

pub fn Timetable.with_change(self, change: Change) -> Timetable {
  claim result.history == @history + [change]
  claim if change is :regroup { result.settings == @settings }

  settings = match change {
    :set(added) => {
      earlier = @settings.filter(setting => setting.from < added.from)
      later = @settings.filter(setting => setting.from > added.from)
      earlier + [added] + later
    }
    :regroup => @settings
  }

  Timetable { version: @version + 1, settings, history: proof_only(@history + [change]) }
}

// It has the setting that the change makes, if there is one.
pub spec fn Timetable.reflects(self, change: Change) -> Bool {
  change is not :set(setting) or @settings.has(setting)
}

// It's the earlier timetable, or comes from it by further changes.
pub spec fn Timetable.builds_on(self, earlier: Timetable) -> Bool {
  earlier.history.is_prefix_of(@history)
}

// No change is in its history more often than it's among these.
pub spec fn Timetable.is_made_from(self, changes: [Change]) -> Bool {
  every change: Change { @history.count_of(change) <= changes.count_of(change) }
}

pub proof fn settings_were_entered(timetable: Timetable, changes: [Change]) {
  require timetable.is_made_from(changes)
  claim every setting in timetable.settings { changes.has(:set(setting)) }
}
