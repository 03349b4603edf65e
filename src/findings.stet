// What a viewing turns up, in words.
import ./house { Kind }
import ./listing { Grade }

pub table finding(kind: Kind, grade: Grade) -> Str {
  :managed   | :poor  => "Spotless, and as cozy as a dentist's."
  :managed   | :fair  => "Exactly what the brochure said."
  :managed   | :great => "As promised, plus a cake on the table."
  :glossy    | :poor  => "So that's why. Oh, the bathroom."
  :glossy    | :fair  => "Smaller than it looked, but pretty."
  :glossy    | :great => "The bathroom is the best room of all."
  :untried   | :poor  => "The owner still lives in it. So do his bees."
  :untried   | :fair  => "Pleasant, with the tags still on the towels."
  :untried   | :great => "A gem that nobody else has found yet."
  :divisive  | :poor  => "The bell tower next door rings all night."
  :divisive  | :fair  => "Odd, but they could get used to it."
  :divisive  | :great => "It's just their kind of odd."
  :quirky    | :poor  => "The character is mostly damp."
  :quirky    | :fair  => "Low beams, steep charm."
  :quirky    | :great => "A turret, a library and a secret door."
  :renovated | :poor  => "The builders wave from where the roof goes."
  :renovated | :fair  => "Finished, apart from a smell of paint."
  :renovated | :great => "Brand new, and beautiful all through."
  :long_shot | :poor  => "The blur was doing it a kindness."
  :long_shot | :fair  => "Plain, dry and a long way from anything."
  :long_shot | :great => "A palace, owned by a bad photographer."
}
