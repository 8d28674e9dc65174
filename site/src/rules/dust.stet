import ./tracks { Place }

pub type Grains = Int where it >= 1

// This is far more than any sky has. Up to it, no sum of grains overflows and no list fills up, so
// a month is proved never to panic.
pub const most_grains = 1 << 46

pub data Clump { place: Place, grains: Grains }

pub spec fn total_grains(dust: [Clump]) -> Int { dust.sum(clump => Int(clump.grains)) }

pub spec fn grains_at(dust: [Clump], place: Place) -> Int {
  dust.sum(clump => if clump.place == place { Int(clump.grains) } else { 0 })
}

pub spec fn are_apart(dust: [Clump]) -> Bool {
  every later in 0..dust.size {
    every earlier in 0..later { dust[earlier].place != dust[later].place }
  }
}

// Joins the pieces that share a stop into one clump.
pub fn gather(pieces: [Clump]) -> List<Clump> {
  proved require total_grains(pieces) <= most_grains
  claim never panics
  claim are_apart(result)
  claim total_grains(result) == total_grains(pieces)
  claim every place: Place { grains_at(result, place) == grains_at(pieces, place) }

  var dust = List<Clump>()
  for done, piece in pieces {
    invariant total_grains(dust) == total_grains(pieces[..done])

    if dust.find_where(clump => clump.place == piece.place) is some(index) {
      dust[index].grains += piece.grains
    } else {
      dust.push(piece)
    }
  }

  dust
}
