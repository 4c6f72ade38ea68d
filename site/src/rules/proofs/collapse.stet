part of collapse

// A slip changes the unrest of just the places that it goes from and to.
proof fn unrest_changes(before: [Cell], after: [Cell], from: Place, to: Place) {
  require before.size == after.size and 0 <= from < before.size and 0 <= to < before.size
  require every place in 0..before.size {
    place == from or place == to or unrest_at(after, place) == unrest_at(before, place)
  }

  claim unrest(after) - unrest(before)
    == unrest_at(after, from)
      - unrest_at(before, from)
      + if to == from { 0 } else { unrest_at(after, to) - unrest_at(before, to) }

  places = range_list(0, before.size)
  sum_differs_at(
    places,
    from,
    it => unrest_at(before, it),
    it => if it == from { unrest_at(after, it) } else { unrest_at(before, it) },
  )
  sum_differs_at(
    places,
    to,
    it => if it == from { unrest_at(after, it) } else { unrest_at(before, it) },
    it => unrest_at(after, it),
  )
}
