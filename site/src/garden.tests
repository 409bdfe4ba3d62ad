test "a chapter lasts ten generations" {
  expect [0, 1, 10, 11, 40, 41, 50, 55].map(chapter_of)
    == [:kitchen, :kitchen, :kitchen, :orchard, :rockery, :evening, :evening, :evening]
}

test "the ideal robot moves evenly from one chapter's shape to the next's" {
  limbs =
    [0, 10, 15, 20, 25, 50, 55].map(generation => (ideal(generation).legs, ideal(generation).arm))
  expect limbs == [(0, 0), (4, 0), (18, 2), (32, 4), (23, 18), (-32, -18), (-32, -18)]
}

test "the ideal robot can do every chore, with a little to spare" (seed: Seed) {
  for generation in 1..=last_generation {
    shape = ideal(generation)
    for level in Level.all {
      work = chore(seed, generation, level).work
      expect work.y >= lowest_work
      for (legs, arm) in [(0, 0), (4, 4), (4, -4), (-4, 4), (-4, -4)] {
        near_miss: Shape = PerPart { ..shape, legs: shape.legs + legs, arm: shape.arm + arm }
        expect reach.reach(near_miss, work) == :within
      }
    }
  }
}

test "a perfect robot suits the kitchen beds, and no later garden" (seed: Seed) {
  for chapter in Chapter.all {
    generation = chapter.first_generation() + 9
    works = Level.all.map(level => chore(seed, generation, level).work)
    expect works.all(work => reach.reach(parts.blueprint, work) == :within) == (chapter == :kitchen)
  }
}
