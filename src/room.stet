// The animated room: the machine, its switch, and all that a visitor sees of them.
import ./cards
import ./checkpoint { CardState, Checkpoint }
import ./gremlin { Gremlin }
import ./ledger { Job, Ledger }
import ./machine { Event, Machine }
import ./output { Output }
import ./reels { Reels }
import ./report
import ./roll_call
import ./strips { Strips }

pub const teletype_lines = 3

// In beats a second.
const speeds = [1, 2, 6, 20, 60, 600, 6000]
const usual_speed = 2

// How long a gremlin leaves the lights off.
const gremlin_outage = 1500ms

// `machine` is none while the power is off. `heads` has the block that each drive is at.
pub type Room {
  pub readonly job: Job,
  pub readonly machine: Machine? = none,
  pub readonly cards: [CardState; 2],
  pub readonly reels: Reels,
  pub readonly strips: Strips,
  pub readonly teletype: List<Text> = [],
  pub readonly is_paused: Bool = false,
  pub readonly will_tear: Bool = false,
  pub readonly is_roll_called: Bool = false,
  pub readonly is_census_saved: Bool = false,
  heads: [Size; 4] = [0; 4],
  speed_index: Size = usual_speed,
  gremlin: Gremlin,
  outage_left: Duration? = none,
}

pub fn enter(job: Job, power_cuts: Size) -> Room {
  var room = Room {
    job,
    cards: cards.states(),
    reels: Reels.new(job.blocks()),
    strips: strips.survey(cards.latest_checkpoint()?.ledger else Ledger.new(job)),
    gremlin: Gremlin.new(job, power_cuts),
  }

  room.power_up()
  room
}

// This is there to be seen even while the power is off.
pub fn Room.latest_card(self) -> Checkpoint? {
  whole = @cards.filter_map(card => if card is :whole(saved) { saved } else { none })
  whole.max_by(saved => saved.serial)
}

pub fn Room.speed(self) -> Int { speeds[@speed_index] }

pub fn Room.speed_up(edit self) { @speed_index = min(@speed_index + 1, speeds.size - 1) }

pub fn Room.slow_down(edit self) { @speed_index = max(@speed_index - 1, 0) }

pub fn Room.toggle_pause(edit self) { @is_paused = not @is_paused }

// Sets the switch to be thrown halfway through the next checkpoint, which is hard to do by hand.
pub fn Room.toggle_tear(edit self) { @will_tear = not @will_tear }

pub fn Room.throw_switch(edit self) {
  if @machine is none { @power_up() } else { @cut_power() }
}

fn Room.cut_power(edit self) {
  lost = @machine.take() else panic("the power is on")
  @print(report.power_cut(lost))
  @reels.stop()
  @is_roll_called = false
}

fn Room.power_up(edit self) {
  running = machine.power_up(@job)
  @print(report.powered_up(running, @cards))
  @heads = running.ledger.heads()
  @reels.wind_to(@heads, 2.0)
  @machine = running
  @outage_left = none
}

fn Room.print(edit self, line: Str) {
  @teletype.push(line)
  if @teletype.size > teletype_lines { _ = @teletype.remove(0) }
}

// Lets time pass, for one frame. The machine takes a step whenever the reels have caught up.
pub fn Room.run_for(edit self, time: Duration) {
  if @is_paused { return }
  if @outage_left is some(left) {
    if left > time { @outage_left = left - time } else { @power_up() }
  }

  var beats = @reels.run(time.float_seconds() * F64(@speed()))
  while @machine is not none and not @is_roll_called and not @reels.is_busy() {
    @step()
    beats = @reels.run(beats)
  }

  @reels.turn()
}

fn Room.step(edit self) {
  edit running = @machine else panic("the power is on")
  if @will_tear and running.half_punched is not none {
    @will_tear = false
    @cut_power()
    return
  }

  if running.is_finished() {
    @call_roll(copy running.ledger)
    return
  }

  event = running.step()
  @show(event, copy running.ledger)
  if @gremlin.strikes_after(event) {
    @cut_power()
    @outage_left = gremlin_outage
  }
}

table beats_for(event: Event) -> F64 {
  :read(_, _) or :wrote(_, _, _)         => 1.0
  :merged                                => 0.5
  :sorted_run or :merged_dummies         => 2.0
  :began_checkpoint or :saved_checkpoint => 2.0
  :advanced                              => 3.0
}

fn Room.show(edit self, event: Event, ledger: Ledger) {
  match event {
    :read(drive, index) => @heads[drive] = index + 1
    :wrote(drive, index, first) => {
      @heads[drive] = index + 1
      @strips.record_write(drive, index, first)
    }
    :advanced => {
      @heads = ledger.heads()
      @print(report.stage(ledger))
    }
    :began_checkpoint | :saved_checkpoint => @cards = cards.states()
    :sorted_run | :merged | :merged_dummies => {}
  }

  @reels.wind_to(@heads, beats_for(event))
}

fn Room.call_roll(edit self, ledger: Ledger) {
  ends = roll_call.call(ledger)
  @print(report.roll_called(@job))
  if ends is some((first, last)) {
    @print("First: {report.portrait(first)}")
    @print("Last: {report.portrait(last)}")
  }

  @is_roll_called = true
}

// The census is saved once in a visit, after the first roll call.
pub fn Room.save_if_due(edit self, file: Output) {
  claim @is_census_saved == (old @is_census_saved or Output.save returned _)

  if @is_census_saved or not @is_roll_called { return }
  running = @machine else panic("the power is on")
  file.save(running.ledger)
  @is_census_saved = true
}
