// Why a choice of syllables gives the name that the plain code would. The build tries every one.
part of census

type Spelling { is_right: Bool }
  claim if @is_right {
    every opening in 0..openings.size {
      every middle in 0..middles.size {
        every ending in 0..endings.size { is_spelled(opening, middle, ending) }
      }
    }
  }

const spelling = try_every_choice()

fn try_every_choice() -> Spelling {
  for opening in 0..openings.size {
    invariant every done in 0..opening {
      every middle in 0..middles.size {
        every ending in 0..endings.size { is_spelled(done, middle, ending) }
      }
    }

    for middle in 0..middles.size {
      invariant every done in 0..middle {
        every ending in 0..endings.size { is_spelled(opening, done, ending) }
      }

      for ending in 0..endings.size {
        invariant every done in 0..ending { is_spelled(opening, middle, done) }

        if not is_spelled(opening, middle, ending) { return Spelling { is_right: false } }
      }
    }
  }

  Spelling { is_right: true }
}

fn is_spelled(opening: Int, middle: Int, ending: Int) -> Bool {
  choice = opening * (1 << tail_bits) + middle * endings.size + ending
  names.spell(names.code_of_choice(u16(choice))) == goblin.name_from(opening, middle, ending)
}

proof fn a_choice_spells_its_name(opening: Int, middle: Int, ending: Int) {
  require 0 <= opening < openings.size, 0 <= middle < middles.size, 0 <= ending < endings.size
  claim is_spelled(opening, middle, ending)

  prove spelling.is_right
}
