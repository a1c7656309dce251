// Why a goblin that's made up in vector lanes is the one that the plain code would make.
part of census

spec fn rolls_for(seed: u64, number: u64) -> u64 { rolled(first_state(seed, number)) }

spec fn rolled(state: u64) -> u64 {
  opaque

  u64(choice_rolled(state) * 0x1_0000_0000 + details_rolled(state))
}

spec fn choice_rolled(state: u64) -> Int {
  thrown(state, 1, openings.size) * (1 << tail_bits)
    + thrown(state, 2, middles.size) * endings.size
    + thrown(state, 3, endings.size)
}

spec fn details_rolled(state: u64) -> Int {
  record.details_for(
    thrown(state, 4, 8),
    thrown(state, 5, 8),
    1 + thrown(state, 6, 120),
    thrown(state, 7, 48),
    shinies_rolled(state),
  )
}

spec fn shinies_rolled(state: u64) -> Int {
  opaque

  claim 0 <= result <= 99 * 99

  thrown(state, 8, 100) * thrown(state, 9, 100)
}

// The build tries every choice of syllables.
type Spelling { is_right: Bool }
  claim if @is_right {
    every opening in 0..openings.size {
      every middle in 0..middles.size {
        every ending in 0..endings.size { is_spelled(opening, middle, ending) }
      }
    }
  }

const spelling = try_every_choice()

fn try_every_choice() -> Spelling {
  for opening in 0..openings.size {
    invariant every done in 0..opening {
      every middle in 0..middles.size {
        every ending in 0..endings.size { is_spelled(done, middle, ending) }
      }
    }

    for middle in 0..middles.size {
      invariant every done in 0..middle {
        every ending in 0..endings.size { is_spelled(opening, done, ending) }
      }

      for ending in 0..endings.size {
        invariant every done in 0..ending { is_spelled(opening, middle, done) }

        if not is_spelled(opening, middle, ending) { return Spelling { is_right: false } }
      }
    }
  }

  Spelling { is_right: true }
}

fn is_spelled(opening: Int, middle: Int, ending: Int) -> Bool {
  choice = opening * (1 << tail_bits) + middle * endings.size + ending
  names.spell(names.code_of_choice(u16(choice))) == goblin.name_from(opening, middle, ending)
}

proof fn a_choice_spells_its_name(opening: Int, middle: Int, ending: Int) {
  require 0 <= opening < openings.size, 0 <= middle < middles.size, 0 <= ending < endings.size
  claim is_spelled(opening, middle, ending)

  prove spelling.is_right
}
