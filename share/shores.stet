// The coasts that a game can start from.
import ./coast { Coast }
import ./rulers { Ruler }

pub table Shore  | title: Str {
  smugglers_cove | "Smugglers' Cove"
  lantern_head   | "Lantern Head"
  the_teeth      | "The Teeth"
  long_strand    | "Long Strand"
}

pub fn Shore.coast(self) -> Coast {
  match self {
    :smugglers_cove => [6, 2, 2, 3, 4, 6, 2, 5, 3, 4, 4, 2, 6]
    :lantern_head => [2, 6, 5, 5, 3, 2, 6, 3, 5, 4, 2, 4, 2]
    :the_teeth => [2, 4, 2, 5, 6, 3, 4, 2, 6, 6, 3, 2, 4]
    :long_strand => [4, 4, 4, 4, 4, 4, 4, 4, 4, 4, 4, 4, 4]
  }
}

// No ruler starts ahead of another.
claim every shore: Shore {
  every ruler: Ruler {
    ruler.average_twelfths(shore.coast()) == Ruler.one.average_twelfths(shore.coast())
  }
}
