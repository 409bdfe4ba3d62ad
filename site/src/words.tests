test "no two robots in a family share a name" (seed: Seed) {
  expect Set.of(names(seed)[..=garden.last_generation]).size == garden.last_generation + 1
}

expect [measurement(:legs, 4), measurement(:eye, -12), measurement(:arm, 0)]
  == ["+4%", "−12°", "0%"]

expect part_list([:arm]) == "work arm" and part_list([:legs, :eye, :body]) == "legs, eye and body"

expect longest(["−−−", "four", "two"]) == "four"

test reach_text {
  :within       => "Within reach"
  :too_far(7)   => "7 mm too far"
  :too_close(3) => "3 mm too close"
}
