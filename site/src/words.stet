// The robots' names, and how the page puts measurements into words.
import random
import ./garden { Seed }
import ./parts { Kind }
import ./reach { Reach }

const childrens_names = """
  Pip Bolt Nib Tansy Rivet Clover Widget Sorrel Cog Fennel Dibber Tock Parsnip Gasket Bramble Dot
  Washer Teasel Spud Ratchet Moss Tinker Quince Grommet Yarrow Clank Sprout Hinge Radish Dowel
  Burdock Solder Poppy Shim Turnip Axle Nettle Toggle Chive Piston Mallow Bobbin Endive Crank Thistle
  Flange Lentil Pulley Marrow Ohm Twig Spigot Bean Zinc
  """

// A different name for each generation, starting with the founder's.
pub fn names(seed: Seed) -> List<Text> {
  var pool = childrens_names.words().list().map(name => "{name}")
  var dice = random.new(seed)
  dice.shuffle(edit pool)
  pool.insert(0, "Mabel")
  pool
}

pub fn signed(number: Int) -> Text {
  if number > 0 { "+{number}" } else if number < 0 { "−{-number}" } else { "0" }
}

pub fn measurement(kind: Kind, error: Int) -> Text { "{signed(error)}{kind.unit}" }

pub fn reach_text(reach: Reach) -> Text {
  match reach {
    :within => "Within reach"
    :too_far(gap) => "{gap} mm too far"
    :too_close(gap) => "{gap} mm too close"
  }
}

pub fn longest(texts: [Text]) -> Text {
  texts.max_by(text => text.char_count()) else panic("there are no texts to choose from")
}

// Such as "legs, eye and body".
pub fn part_list(kinds: [Kind]) -> Text {
  labels = kinds.map(kind => kind.label.lower_ascii())
  if labels.size < 2 { return labels.join("") }
  "{labels[..labels.size - 1].join(", ")} and {labels[labels.size - 1]}"
}
