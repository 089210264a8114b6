// What follows from the main rule.
part of view

// A scene that counts as newer is from no earlier a date.
pub proof fn newer_is_later(scenes: [Scene], a: Int, b: Int) {
  require mosaic.is_newer(scenes, a, b)
  claim scenes[a].date >= scenes[b].date
}

// No view of a field lists a picture from before it was sown.
pub proof fn none_is_too_old(
  view: View,
  scenes: [Scene],
  field: [Parcel],
  period: Period,
  file: [u8],
  sown: Date,
) {
  require view.is_newest_clear(scenes, field, period, file)
  require every parcel in field { parcel.first_day == sown }
  claim every supply in view.supplies { supply.date >= sown }
}

// Fields together give a cell to a scene just when one of them would alone. So a customer who
// orders from the totals lacks no picture that a field needs, and pays for none that no field does.
pub proof fn totals_follow_fields(
  scenes: [Scene],
  field: [Parcel],
  others: [Parcel],
  period: Period,
  file: [u8],
  id: Int,
  cell: Cell,
) {
  claim is_newest_clear(scenes, id, field + others, period, file, cell)
    == (is_newest_clear(scenes, id, field, period, file, cell)
      or is_newest_clear(scenes, id, others, period, file, cell))
}
