// Stands for a set of the user's own goblins, whatever order they come in. It's the sum of a
// 128-bit hash of each goblin's place and line, so two sets have a 1 in 2^128 chance of sharing
// one.
import sha256 { Sha256 }

pub data Fingerprint { low: u64 = 0, high: u64 = 0 }

pub fn Fingerprint.add(edit self, place: u64, line: [u8]) {
  var hash = Sha256.new()
  hash.add(place.le_bytes())
  digest = hash.digest_with(line)
  @low = @low +% digest.load_le64(0)
  @high = @high +% digest.load_le64(8)
}
