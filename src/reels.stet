// How the reels move and look. This is only for show, so time is in beats: a beat is how long it
// takes to read or write a block.
import math { tau }
import ./polyphase { Drive }

// How long it takes to wind from one end of the census to the other.
const full_wind_beats = 10.0

// The three spokes would seem to go backwards if a reel turned much further between frames.
const max_turn = 0.7

// Each tape is on its way from one place to another. Places are in blocks, and a tape holds
// `length`.
pub type Reels {
  length: F64,
  from: [F64; 4] = [0.0; 4],
  to: [F64; 4] = [0.0; 4],
  beats: F64 = 0.0,
  beats_left: F64 = 0.0,
  drawn_at: [F64; 4] = [0.0; 4],
  angles: [[F64; 2]; 4] = [[0.0, 1.0], [0.5, 1.6], [1.2, 0.2], [1.8, 0.8]],
}

pub fn Reels.new(blocks: Size) -> Reels { Reels { length: F64(max(blocks, 1)) } }

fn Reels.place(self, drive: Drive) -> F64 {
  if @beats_left <= 0.0 { return @to[drive] }
  @to[drive] + (@from[drive] - @to[drive]) * @beats_left / @beats
}

// How much of the tape has passed the head, from 0 to 1.
pub fn Reels.progress(self, drive: Drive) -> F64 { @place(drive) / @length }

pub fn Reels.is_busy(self) -> Bool { @beats_left > 0.0 }

pub fn Reels.is_moving(self, drive: Drive) -> Bool { @is_busy() and @from[drive] != @to[drive] }

pub fn Reels.is_rewinding(self, drive: Drive) -> Bool { @is_busy() and @to[drive] < @from[drive] }

// Starts the tapes towards these blocks. It takes `beats`, or longer if one has far to go.
pub fn Reels.wind_to(edit self, heads: [Size; 4], beats: F64) {
  @stop()
  @beats = beats
  for drive in 0..4 {
    @to[drive] = F64(heads[drive])
    distance = (@to[drive] - @from[drive]).abs()
    if distance > 1.0 {
      @beats = max(@beats, 1.0 + full_wind_beats * distance / @length)
    }
  }

  @beats_left = @beats
}

pub fn Reels.stop(edit self) {
  for drive in 0..4 { @from[drive] = @place(drive) }
  @to = @from
  @beats_left = 0.0
}

// Lets up to this many beats pass, and returns those that are left over once the tapes have
// arrived.
pub fn Reels.run(edit self, beats: F64) -> F64 {
  used = min(beats, @beats_left)
  @beats_left -= used
  beats - used
}

// Turns each reel by the tape that has moved since the last frame. An emptier one turns faster.
pub fn Reels.turn(edit self) {
  for drive in 0..4 {
    moved = @place(drive) - @drawn_at[drive]
    @drawn_at[drive] = @place(drive)
    for side in 0..2 {
      turn = 4.0 * moved / pack_radius(@fullness(drive, side))
      @angles[drive][side] += turn.clamp(-max_turn, max_turn)
    }
  }
}

// Tape runs from the left reel, which is side 0, to the right one.
fn Reels.fullness(self, drive: Drive, side: Int) -> F64 {
  if side == 0 { 1.0 - @progress(drive) } else { @progress(drive) }
}

pub const picture_columns = 7
pub const picture_rows = 4

// Radii are in braille dots.
const hub_radius = 1.7
const full_radius = 5.6
const rim_radius = 7.0

fn pack_radius(fullness: F64) -> F64 {
  hub_radius + (full_radius - hub_radius) * fullness.clamp(0.0, 1.0).sqrt()
}

// The bit for each dot of a braille character, by row and then column.
const dot_bits: [[u32; 2]; 4] = [[0x01, 0x08], [0x02, 0x10], [0x04, 0x20], [0x40, 0x80]]

// Returns one row of a reel's picture.
pub fn Reels.picture(self, drive: Drive, side: Int, row: Int) -> Text {
  pack = pack_radius(@fullness(drive, side))
  var line = ""
  for column in 0..picture_columns {
    var dots = u32(0)
    for down in 0..4 {
      for across in 0..2 {
        x = F64(2 * column + across - picture_columns) + 0.5
        y = F64(4 * row + down - 2 * picture_rows) + 0.5
        if is_lit(x, y, pack, @angles[drive][side]) { dots |= dot_bits[down][across] }
      }
    }

    line.push_char(Char.of(0x2800 + dots) else panic("every set of dots is a character"))
  }

  line
}

// A spoke is dark where it crosses the tape, and light beyond it.
fn is_lit(x: F64, y: F64, pack: F64, angle: F64) -> Bool {
  radius = (x * x + y * y).sqrt()
  if radius > rim_radius { return false }
  if radius > rim_radius - 1.0 or radius <= hub_radius { return true }

  thirds = (y.atan2(x) - angle) * 3.0 / tau
  distance_to_spoke = (thirds - thirds.round()).abs() * tau / 3.0 * radius
  if radius <= pack { distance_to_spoke > 1.0 } else { distance_to_spoke < 0.6 and pack < 4.0 }
}
