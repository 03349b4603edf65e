// How a house is described to the player. What it's worth is in listing.stet.

pub table Feature | letter: Char | title: Str {
  dogs            | 'd'          | "dogs"
  level           | 'l'          | "level"
  pool            | 'p'          | "pool"
  sea             | 's'          | "sea view"
  wifi            | 'w'          | "Wi-Fi"
}

// The sort of advertisement that a house has, which sets the shape of its odds.
pub table Kind | blurb: Str {
  managed      | "Agency-run. Two hundred reviews, all much the same."
  glossy       | "Stunning photos, though none of the bathroom."
  untried      | "Listed last week. No reviews yet."
  divisive     | "Five stars or one star, and little in between."
  quirky       | "The owner says it's 'full of character'."
  renovated    | "The builders 'should be finished by now'."
  long_shot    | "One blurry photo and a phone number."
}

pub data House { name: Text, sleeps: Size, features: List<Feature>, kind: Kind }
