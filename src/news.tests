test "a catch and a miss are reported with their readings" {
  mail = Line.new(1)
  expect describe(:caught(:card, Gap { km: 130, km_per_day: 20 }), mail).text
    == "★★☆ Earth caught the card, 130 km and 20 km/day off."
  expect describe(:missed(:parcel, Gap { km: 260, km_per_day: 20 }), mail).text
    == "The parcel missed: 10 km too far."
}

test fault {
  none                             => "it never came near a tip"
  Gap { km: 260, km_per_day: 400 } => "10 km too far"
  Gap { km: 250, km_per_day: 401 } => "1 km/day too much speed difference"
  Gap { km: 251, km_per_day: 402 } => "1 km too far, and 2 km/day too much speed difference"
}
