// A kitchen's color scheme, which is named for its wall. The colors are in art/paints.css.
import random { Rng }

pub type Decor = cream | yellow | green | pink | blue | lilac | peach

// The lobby's sample kitchen has this one, so that it can't be taken for a kitchen of the ride.
pub const lobby = Decor.cream

// Picks different decors, so that the kitchens of a ride can be told apart.
pub fn pick(edit rng: Rng, count: Size) -> List<Decor> {
  rng.sample(Decor.all.filter(decor => decor != lobby), count)
}
