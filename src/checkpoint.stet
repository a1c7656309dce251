// A checkpoint is punched on one of two cards, in turn, so the one before it is always left whole.
//
//   4 bytes   the CRC-32C of the contents
//   8 bytes   the size of the contents
//   the rest  the contents, which are an encoded Checkpoint
import bytes { Bytes }
import crc
import ./ledger { Job, Ledger }

const header_size = 12

pub type Slot = Int where 0 <= it < 2

// Each checkpoint's serial number is one more than the last one's.
pub data Checkpoint { serial: Size, ledger: Ledger }

pub Checkpoint is Bytes { is_saved = true }

pub fn Checkpoint.slot(self) -> Slot { @serial % 2 }

// The checkpoint that comes after `previous`, or else the first.
pub fn following(previous: Checkpoint?, ledger: Ledger) -> Checkpoint {
  claim result.ledger == ledger
  claim if previous is some(kept) { result.serial > kept.serial and result.slot() != kept.slot() }

  Checkpoint { serial: (previous?.serial else 0) + 1, ledger }
}

pub fn Checkpoint.card(self) -> List<u8> {
  contents = bytes.encode(self)
  concat([crc.crc32c(0, contents).le_bytes(), u64(contents.size).le_bytes(), contents])
}

// Returns none if the card is blank, torn or damaged.
pub fn from_card(card: [u8]) -> Checkpoint? {
  if card.size < header_size { return none }
  contents = card[header_size..]
  if card.load_le64(4) != u64(contents.size) { return none }
  if card.load_le32(0) != crc.crc32c(0, contents) { return none }
  bytes.try_decode<Checkpoint>(contents)
}

pub proof fn a_whole_card_reads_back(saved: Checkpoint) { claim from_card(saved.card()) == saved }

pub proof fn a_torn_card_is_rejected(saved: Checkpoint, punched: Size) {
  claim if punched < saved.card().size { from_card(saved.card()[..punched]) is none }
}

// Whichever slot it's in, a torn card gives way to the previous one, and a whole one takes over.
pub proof fn power_up_chooses(previous: Checkpoint, next: Checkpoint, punched: Size) {
  require previous.serial < next.serial
  claim latest(previous.card(), next.card()) == next
    and latest(next.card(), previous.card()) == next
  claim if punched < next.card().size {
    latest(previous.card(), next.card()[..punched]) == previous
      and latest(next.card()[..punched], previous.card()) == previous
  }

  a_whole_card_reads_back(previous)
  a_torn_card_is_rejected(next, punched)  // So only the previous card is left to choose.
}

// Until the first checkpoint is whole, a room's job is on the other card, which is its *job card*.
// That's this mark, and then the card of a sort that has done nothing.
const job_mark = "The job is: "
pub const job_slot: Slot = 0

pub fn job_card(job: Job) -> List<u8> {
  concat([job_mark, Checkpoint { serial: 0, ledger: Ledger.new(job) }.card()])
}

// Returns none unless it's a whole job card.
pub fn job_on(card: [u8]) -> Job? { from_card(try card.strip_prefix(job_mark))?.ledger.job }

pub proof fn a_job_card_reads_back(job: Job) { claim job_on(job_card(job)) == job }

pub proof fn a_job_card_is_no_checkpoint(job: Job) { claim from_card(job_card(job)) is none }

pub proof fn the_first_checkpoint_spares_the_job_card(ledger: Ledger) {
  claim following(none, ledger).slot() != job_slot
}

// What someone who looks for a checkpoint on a card sees.
pub type CardState = blank | torn | whole(Checkpoint)

pub fn state_of(card: [u8]) -> CardState {
  if from_card(card) is some(saved) {
    :whole(saved)
  } else if card.is_empty() or job_on(card) is not none {
    :blank
  } else {
    :torn
  }
}

// Returns the newest checkpoint that's whole.
pub fn latest(first_card: [u8], second_card: [u8]) -> Checkpoint? {
  claim is_newest(result, first_card, second_card)

  first = from_card(first_card) else return from_card(second_card)
  second = from_card(second_card) else return first
  if first.serial > second.serial { first } else { second }
}

// Whether the choice is one of the cards, and neither is newer. It's only none if neither is whole.
pub spec fn is_newest(choice: Checkpoint?, first_card: [u8], second_card: [u8]) -> Bool {
  (first, second) = (from_card(first_card), from_card(second_card))
  chosen = choice else return first is none and second is none
  (first == chosen or second == chosen)
    and (first is not some(one) or one.serial <= chosen.serial)
    and (second is not some(other) or other.serial <= chosen.serial)
}
