import ./fakes { FakeHardware, final_tape, plainly_sorted }
import ./hardware { Hardware }

with Hardware = FakeHardware {}

const job = Job { goblins: 60, memory: 8, seed: 1 }

fn Room.ledger(self) -> Ledger { @machine?.ledger else panic("the power is on") }

fn Room.run_to_end(edit self) {
  for _ in 0..500 { @run_for(1s) }
  expect @is_roll_called
}

test "left alone, the room sorts the census and calls the roll" {
  var room = enter(job, power_cuts: each(0, 5))
  room.run_to_end()
  expect room.teletype[0] == "Roll call: 60 goblins, in order, and each exactly once."
  expect room.teletype[1].starts_with("First: {plainly_sorted(job)[0].name()} of ")

  initials = room.strips.heights(room.ledger().final_drive(), 26).filter_map(cell => cell)
  expect initials.size == strips.cell_count and initials.is_sorted()
}

test "the switch wipes working memory, and the room stays dark until it's thrown again" {
  var room = enter(job, 0)
  room.run_for(20s)
  saved = room.machine?.saved else panic("a checkpoint has been saved by now")
  room.throw_switch()
  tapes = copy Hardware.tapes
  room.run_for(1m)
  expect room.machine is none and Hardware.tapes == tapes

  room.throw_switch()
  expect room.ledger() == saved.ledger and room.machine?.goblins_held() == 0
}

test "a tear cuts the power in the next checkpoint" {
  var room = enter(job, 0)
  room.run_for(2s)
  room.toggle_tear()
  room.run_for(1m)
  expect room.machine is none and not room.will_tear and room.cards.has(:torn)
  room.throw_switch()
  expect room.teletype[1..] == [
    "Power cut, halfway through checkpoint 2!",
    "Power on: a torn checkpoint is rejected; resuming from checkpoint 1.",
  ]
}

test "a visitor who comes back sees what's on the tapes" {
  var room = enter(job, 0)
  room.run_to_end()
  expect enter(job, 0).strips == room.strips
}

type Action = wait(u8) | switch | tear | pause | faster | slower | come_back

test "whatever a visitor does, the census ends up sorted" (goblins: u8, actions: List<Action>) {
  chosen = Job { ..job, goblins: goblins % 64 }
  var room = enter(chosen, 2)
  for action in actions {
    match action {
      :wait(tenths) => room.run_for(100ms * Int(tenths))
      :switch => room.throw_switch()
      :tear => room.toggle_tear()
      :pause => room.toggle_pause()
      :faster => room.speed_up()
      :slower => room.slow_down()
      :come_back => room = enter(chosen, 2)
    }
  }

  room = enter(chosen, 0)
  room.run_to_end()
  Hardware.heads = [none; 4]
  expect final_tape(room.ledger()) == plainly_sorted(chosen)
}
