Came from the factory only slightly wrong.
Almost worryingly normal.
Nothing wrong that a hat wouldn't hide.
Points at things hopefully.
The smallest head yet.
Slips out between the railings.
Has room for one thought at a time.
Casts hardly any shadow.
Sweet peas keep climbing it.
Stays dry by dodging the drops.
Often used as a beanpole.
All neck and good intentions.
Wears a thimble for a hat.
Whistles in a high wind.
Hides behind the rake.
Has to kneel for the gossip.
Ducks under the washing line.
Wades where others swim.
Takes a while to sit down.
The longest legs yet.
Knows first when it's raining.
Steps over the gate.
Mostly trousers.
Has never met its feet.
Popular with nesting birds.
The longest work arm yet.
Crosses the lawn in three strides.
Hugs go round twice.
Weeds next door by accident.
Shakes hands from a safe distance.
Waves from the next garden.
Can scratch anybody's back.
Passes the salt unasked.
Trips over its own elbow.
Its hand arrives a day early.
Shuts the gate without getting up.
Regards the doorstep as a hill.
Buys its sleeves by the yard.
Walks under the wheelbarrow.
Looks much the same sitting down.
The shortest legs yet.
Takes two steps to your one.
Shy, or possibly just crooked.
Very hard to knock over.
Looks up to the cabbages.
Shelters under the rhubarb.
Has heard good things about the sky.
Out of its depth in puddles.
On speaking terms with the beetles.
The most downcast eye yet.
Very vain about its factory body.
