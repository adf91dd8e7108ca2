import ./samples { sample_job }

fn covers(places: [Place], fields: [Field], place: Place, field: Field) -> Bool {
  Interests.of(places, fields).covers(Job { ..sample_job(), place, field })
}

test "one place or field matches only itself" {
  for a in Place.all {
    for b in Place.all { expect covers([a], [], b, :tech) == (a == b) }
  }

  for a in Field.all {
    for b in Field.all { expect covers([], [a], :oyo, b) == (a == b) }
  }
}

test "a job needs a wanted place and a wanted field, and an empty list wants any" (
  places: List<Place>,
  fields: List<Field>,
  place: Place,
  field: Field,
) {
  expect covers(places, fields, place, field)
    == ((places.is_empty() or places.has(place)) and (fields.is_empty() or fields.has(field)))
}
