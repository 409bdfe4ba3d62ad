import test_tabs { css }
import ./visit { open_won_workshop }

with test_tabs

test "the outlook is for five generations on, or for the fiftieth if that comes sooner" {
  expect open_won_workshop(44).texts(css(".outlook"))
    == ["By generation 49 the garden will suit legs of −31% and a work arm of −14%."]
  expect open_won_workshop(46).texts(css(".outlook"))
    == ["By generation 50 the garden will suit legs of −32% and a work arm of −18%."]
}

test "the fiftieth child will build nobody, so it has no outlook" {
  (generation, has_outlook) = each((49, true), (50, false))
  tab = open_won_workshop(generation)
  expect tab.is_visible("Generation {generation} of 50")
  for opening in ["By generation", "Its ruler and eye will add"] {
    expect tab.has_text(css(".nursery"), opening) == has_outlook
  }
}
