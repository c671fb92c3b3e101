import ./samples { morning, night }

test "a change replaces the setting for its time, and the rest stay in order" {
  warmer_night = Setting { ..night, temperature: 17.5 }
  var timetable = Timetable.blank()
  for setting in [night, morning, warmer_night] { timetable = timetable.with_change(:set(setting)) }
  expect timetable.version == 3 and timetable.settings == [morning, warmer_night]
}

test "each time has its latest temperature, and every change has a number" (changes: List<Change>) {
  var timetable = Timetable.blank(), latest = Map<MinuteOfDay, Setting>()
  for change in changes {
    timetable = timetable.with_change(change)
    if change is :set(setting) { latest[setting.from] = setting }
  }

  expect timetable.version == changes.size
  expect timetable.settings == latest.values().sorted_by(setting => setting.from)
}
