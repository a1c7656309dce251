// The names that goblins have, and a code for each that sorts as the name does.
//
// A name is an opening, and then a tail, which is a middle and an ending. No opening begins
// another, so names are in the order of their openings, and then of their tails. Tapes have the
// codes, so a change to the syllables is a change to the tapes' format.

// There are two openings for each letter, so that names are spread evenly over the alphabet.
pub const openings = """
  Ag Azz Blix Bog Crag Cruk Dreg Durb Eek Erg Fizz Frum Gob Grim Hob Hurk Ick Izz Jank Jib Klat Krik
  Lob Lurk Mog Muck Nib Nog Og Ooz Pib Pox Quib Quog Rat Ruk Skab Snag Tik Trog Ug Urk Vex Vrak Wart
  Wug Xab Xog Yag Yik Zib Zog
  """.words()
  .map(word => copy word)

pub const middles = ["", "", "", "a", "i", "o", "u", "er", "le", "el", "en", "ity", "ul", "ar"]

pub const endings = """
  bag belly bit chop dink fang foot gob grub gut jaw kin lick lug mold muck nail nob nose pick rot
  shank snik snout spit tack toe tooth wart wick wort zle
  """.words()
  .map(word => copy word)

// A code is the opening's place in the alphabet, followed by this many bits for the tail's.
pub const tail_bits = 9

// Every name's code is below this.
pub const code_limit = openings.size << tail_bits

// Each tail is there once, in order, padded with zeros to a big-endian word.
const tails = sorted_tails()

fn sorted_tails() -> List<u64> {
  var words = spelled_tails().sorted()
  words.dedup()
  words
}

fn spelled_tails() -> List<u64> {
  middles.flat_map(middle => endings.map(ending => word_of("{middle}{ending}")))
}

fn word_of(letters: [u8]) -> u64 { letters.load_le64_padded().swap_bytes() }

fn find_tail(word: u64) -> Int? {
  place = tails.partition_point(tail => tail < word)
  if tails.get(place) == word { place } else { none }
}

const tail_places = places_of_tails()

fn places_of_tails() -> [u16; 1 << tail_bits] {
  var places = [u16(0); 1 << tail_bits]
  for choice, word in spelled_tails() {
    places[choice] = u16(find_tail(word) else panic("every tail is listed"))
  }

  places
}

// A choice is like a code, but counts tails by their middles and then their endings.
pub inline fn code_of_choice(choice: u16) -> u16 {
  (choice & ~((1 << tail_bits) - 1)) | tail_places[choice % (1 << tail_bits)]
}

// Returns none if no goblin has this name, which is padded with zeros.
pub fn code_of(name: [u8; 16]) -> u16? {
  claim if result is some(code) { spell(code) == name }

  // The two openings for a letter are side by side.
  first = 2 * (Int(name[0]) - Int('A'))
  place = if name.starts_with(try openings.get(first)) { first } else { first + 1 }
  rest = try name.strip_prefix(openings[place])
  if rest[8..].any(letter => letter != 0) { return none }
  u16((place << tail_bits) + try find_tail(rest.load_be64(0)))
}

// Returns the name, padded with zeros. A code that no name has is spelled with question marks.
pub fn spell(code: u16) -> [u8; 16] {
  opening = openings.get(code >> tail_bits) else "Z?"
  tail = tails.get(code % (1 << tail_bits)) else word_of("?")
  var name = [u8(0); 16]
  name[..opening.size].copy_from(opening)
  name.store_be64(opening.size, tail)
  name
}
