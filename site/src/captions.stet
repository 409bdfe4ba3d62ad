// What's written under each robot's picture in the album.
import ./family { Family }
import ./parts { Kind }
import ./words

// An error smaller than this goes unremarked.
const noticeable = 8

pub fn caption(family: Family, generation: Size) -> Text {
  if generation == 0 { return "Came from the factory only slightly wrong." }

  robot = family.robots[generation]
  spares = Kind.all.filter(kind => robot.origins.at(kind) == :factory)
  if not spares.is_empty() {
    return "Very vain about its factory {words.part_list(spares)}."
  }

  oddities = Kind.all.filter(kind => robot.shape.at(kind).abs() >= noticeable)
  if oddities.is_empty() { return compliments[generation % compliments.size] }

  // Taking the oddities in turn keeps neighbors in the album from getting the same remark.
  kind = oddities[generation % oddities.size]
  is_over = robot.shape.at(kind) > 0
  if sets_record(family, generation, kind) and generation % 3 != 0 { return record(kind, is_over) }
  remarks = remarks_on(kind, is_over).split('|').list()
  remarks[generation / oddities.size % remarks.size]
}

// Whether no earlier robot's part was as far out in the same direction.
fn sets_record(family: Family, generation: Size, kind: Kind) -> Bool {
  error = family.robots[generation].shape.at(kind)
  family.robots[..generation].all(older => older.shape.at(kind) * error.sign() < error.abs())
}

const compliments: List<Text> = [
  "Could pass for the blueprint, in poor light.",
  "Almost worryingly normal.",
  "Nothing wrong that a hat wouldn't hide.",
  "Only slightly worse.",
]

table record(kind: Kind, is_over: Bool) -> Str {
  :legs  | true  => "The longest legs yet."
  :legs  | false => "The shortest legs yet."
  :arm   | true  => "The longest work arm yet."
  :arm   | false => "The shortest work arm yet."
  :ruler | true  => "The longest ruler yet."
  :ruler | false => "The shortest ruler yet."
  :eye   | true  => "The most upturned eye yet."
  :eye   | false => "The most downcast eye yet."
  :body  | true  => "The biggest head yet."
  :body  | false => "The smallest head yet."
}

table remarks_on(kind: Kind, is_over: Bool) -> Str {
  :legs  | true  => "Knows first when it's raining.|Steps over the gate.|Mostly trousers."
  :legs  | false => "On speaking terms with the beetles.|Takes two steps to your one.|Gets lost in the lettuce."
  :arm   | true  => "Waves from the next garden.|Can scratch anybody's back.|Passes the salt unasked."
  :arm   | false => "Has never touched its toes.|Gives very small hugs.|Keeps its work close."
  :ruler | true  => "Thinks everyone is rather small.|Generous to a fault.|Insists its ruler is fine."
  :ruler | false => "Thinks everyone is enormous.|Comes up a little short.|Exaggerates every marrow."
  :eye   | true  => "An authority on clouds.|Always looks on the bright side.|Finds the horizon suspicious."
  :eye   | false => "Finds a lot of dropped screws.|Believes the garden is on a hill.|Shy, or possibly just crooked."
  :body  | true  => "Has to go through the shed sideways.|A great thinker, by volume.|Mistaken for the water butt."
  :body  | false => "Often used as a beanpole.|All neck and good intentions.|Wears a thimble for a hat."
}
