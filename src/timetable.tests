test "a change replaces the setting for its time, and the rest stay in order" {
  night = Setting { from: 22 * 60, temperature: 16.0 }
  morning = Setting { from: 6 * 60, temperature: 21.0 }
  warmer_night = Setting { ..night, temperature: 17.5 }
  timetable = Timetable.blank().with_change(night).with_change(morning).with_change(warmer_night)
  expect timetable.version == 3 and timetable.settings == [morning, warmer_night]
}

test "each time has its latest temperature" (changes: List<Setting>) {
  var timetable = Timetable.blank(), latest = Map<MinuteOfDay, Setting>()
  for change in changes {
    timetable = timetable.with_change(change)
    latest[change.from] = change
  }

  expect timetable.settings == latest.values().sorted_by(setting => setting.from)
}
