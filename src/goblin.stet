// A goblin, plainly: its fields, its order, its line in a list, and how one is made up. The machine
// works on packed records instead, and tests compare what it does with this.
import splitmix
import ./names { endings, middles, openings }

pub table Clan | title: Str {
  bogwater     | "Bogwater"
  cinderfoot   | "Cinderfoot"
  dripstone    | "Dripstone"
  gnawbone     | "Gnawbone"
  mouldwarp    | "Mouldwarp"
  ratchet      | "Ratchet"
  toadspit     | "Toadspit"
  underbridge  | "Underbridge"
}

pub table Trade | title: Str {
  lurker        | "lurker"
  mushroomer    | "mushroom herder"
  rat_catcher   | "rat catcher"
  sock_thief    | "sock thief"
  soup_taster   | "soup taster"
  tinker        | "trap tinker"
  tunneller     | "tunneller"
  clerk         | "census clerk"
}

// The name is up to 16 bytes, padded with zeros and kept as two big-endian words, so that comparing
// the words compares the names. No two goblins of a census have the same number.
pub data Goblin {
  name_start: u64,
  name_end: u64,
  number: u64,
  clan: Clan,
  trade: Trade,
  age: u8,
  teeth: u8,
  shinies: u32,
}

// The order of the census is by name, and then by number.
pub inline fn Goblin.precedes(self, other: Goblin) -> Bool {
  if @name_start != other.name_start { return @name_start < other.name_start }
  if @name_end != other.name_end { return @name_end < other.name_end }
  @number < other.number
}

pub fn Goblin.name(self) -> Text {
  padded = concat([@name_start.be_bytes(), @name_end.be_bytes()])
  padded[..padded.find_or_end(0)].utf8_lossy()
}

pub fn Goblin.initial(self) -> u8 { u8(@name_start >> 56) }

pub const heading = "name\tnumber\tclan\ttrade\tage\tteeth\tshinies\n"

// One line of a listing, under `heading`.
pub fn Goblin.line(self) -> Text {
  "{@name()}\t{@number}\t{@clan.title}\t{@trade.title}\t{@age}\t{@teeth}\t{@shinies}\n"
}

// Makes up the goblin with this number. It depends on nothing but the arguments, so a census that
// was interrupted can carry on from any goblin.
pub fn made_up(seed: u64, number: u64) -> Goblin {
  claim is_rolled_from(first_state(seed, number), result) and result.number == number

  var state = splitmix.mix(seed) ^ splitmix.mix(number +% splitmix.increment)
  spec first = state
  prove first == first_state(seed, number)
  proof turns(first)
  opening = roll(edit state, openings.size)
  middle = roll(edit state, middles.size)
  name = name_from(opening, middle, roll(edit state, endings.size))

  Goblin {
    name_start: name.load_be64(0),
    name_end: name.load_be64(8),
    number,
    clan: Clan.all[roll(edit state, Clan.all.size)],
    trade: Trade.all[roll(edit state, Trade.all.size)],
    age: u8(1 + roll(edit state, 120)),
    teeth: u8(roll(edit state, 48)),
    shinies: u32(roll(edit state, 100) * roll(edit state, 100)),
  }
}

pub spec fn first_state(seed: u64, number: u64) -> u64 {
  opaque

  splitmix.mix(seed) ^ splitmix.mix(number +% splitmix.increment)
}

// Whether the goblin has what the dice show, turn by turn.
pub spec fn is_rolled_from(state: u64, one: Goblin) -> Bool {
  name = name_from(
    thrown(state, 1, openings.size),
    thrown(state, 2, middles.size),
    thrown(state, 3, endings.size),
  )
  one.name_start == name.load_be64(0)
    and one.name_end == name.load_be64(8)
    and Int(one.clan) == thrown(state, 4, 8)
    and Int(one.trade) == thrown(state, 5, 8)
    and one.age == 1 + thrown(state, 6, 120)
    and one.teeth == thrown(state, 7, 48)
    and one.shinies == thrown(state, 8, 100) * thrown(state, 9, 100)
}

proof fn turns(state: u64) {
  claim every turn in 0..9 {
    (state +% u64(turn) *% splitmix.increment) +% splitmix.increment
      == state +% u64(turn + 1) *% splitmix.increment
  }
}

// Joins these syllables, and pads them with zeros.
pub fn name_from(opening: Int, middle: Int, ending: Int) -> [u8; 16] {
  var name = [u8(0); 16], size = 0
  append(edit name, edit size, openings[opening])
  append(edit name, edit size, middles[middle])
  append(edit name, edit size, endings[ending])
  name
}

// What a die shows on this turn, counting from 1, if the rolls began at `state`.
pub spec fn thrown(state: u64, turn: u64, sides: Int) -> Int {
  shown(state +% turn *% splitmix.increment, sides)
}

pub spec fn shown(state: u64, sides: Int) -> Int {
  opaque

  claim if sides > 0 { 0 <= result < sides }

  splitmix.mix(state) * sides / (1 << 64)
}

// Returns a number from 0 up to, but not including, `sides`.
inline fn roll(edit state: u64, sides: Size) -> Int {
  claim state == old state +% splitmix.increment and result == shown(state, sides)

  Int(splitmix.next(edit state).mul_high(u64(sides)))
}

inline fn append(edit name: [u8; 16], edit size: Int, syllable: [u8]) {
  name[size..size + syllable.size].copy_from(syllable)
  size += syllable.size
}
