import ./family { Origin }
import ./parts { PerPart, blueprint }

fn copies_of(legs: parts.Error, wears: [parts.Wear]) -> Family {
  var family = Family(PerPart { ..blueprint, legs })
  for wear in wears {
    family.add_child(PerPart { ..parts.per_part(_ => Origin.built(0, 0)), legs: :built(0, wear) })
  }

  family
}

test "a record has to beat every earlier robot, and a tie doesn't" {
  family = copies_of(-20, [3, 0, 0, 3, 0, 0, 4])
  expect caption(family, 1) == "The shortest legs yet."
  expect caption(family, 4) == "Looks up to the cabbages."
  expect caption(family, 7) == "The shortest legs yet."
  expect caption(copies_of(20, [3]), 1) == "Steps over the gate."
}

test "a nearly true robot gets a compliment, and a spare gets a mention" {
  var family = copies_of(7, [0])
  family.add_child(PerPart { ..parts.per_part(_ => Origin.built(0, 0)), eye: :factory })
  expect caption(family, 1) == "Almost worryingly normal."
  expect caption(family, 2) == "Very vain about its factory eye."
}
