import ../share/worksheet { found }

test "a ticket takes a hundred repairs and no more" {
  var sheet = Worksheet { limit: 100_000 }
  for i in 0..100 { add(edit sheet, found("Spoke {i}", 100_000), none) }
  expect add(edit sheet, found("Bell", 5), none) fails e and e.kind is :invalid
}

test "a repair can't go above one that has been removed" {
  var sheet = Worksheet { limit: 100 }
  expect add(edit sheet, found("Bell", 5), "Chain") fails e and e.kind is :not_found
}
