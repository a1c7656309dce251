// Draws the room, on 80 columns by 24 rows.
import extra/tui { Color, Frame, Style }
import ./any_goblin { AnyGoblin }
import ./checkpoint { Checkpoint }
import ./machine { Machine }
import ./polyphase { Drive, letter }
import ./reels
import ./report
import ./room { Room, teletype_lines }

const columns = 80
const rows = 24

const cabinet_width = 17
const switch_column = 4 * cabinet_width
const cabinet_row = 1
const memory_row = 8
const memory_rows = 4
const strip_row = 12
const card_row = 17
const teletype_row = 20

const wall = Color.numbered(233)
const panel = Color.numbered(235)
const steel = Color.numbered(245)
const shadow = Color.numbered(239)
const chalk = Color.numbered(253)
const green = Color.numbered(113)
const amber = Color.numbered(214)
const blue = Color.numbered(75)
const red = Color.numbered(196)

fn ink(color: Color, background: Color = wall) -> Style {
  Style { color, background, dim: color == shadow }
}

// The color of something that goes dark when the power is off.
fn lit(room: Room, color: Color) -> Color {
  if room.machine is none { shadow } else { color }
}

fn centered(text: Str, width: Size, fill: Str) -> Text {
  spare = max(width - text.char_count(), 0)
  "{fill.repeat(spare / 2)}{text}{fill.repeat(spare - spare / 2)}"
}

// Ends text that's too long with an ellipsis. It's never cut in a number, which would give another.
fn fitted(text: Str, width: Size) -> Text {
  if tui.display_width(text) <= width { return text }
  shortened = tui.truncate(text, width)
  kept = shortened.trim_suffix("…")
  last = kept.bytes.find_last_where(c => not c.is_digit() and c != ',') else return "…"
  "{kept[..last + 1]}…"
}

// Fills a row of this width. The text may be the user's, which some terminals draw wider than
// others, so it has a frame of its own.
fn put_boxed(column: Size, row: Size, width: Size, text: Str, style: Style, edit frame: Frame) {
  var box = Frame.new((width, 1))
  box.put(0, 0, " ".repeat(width), style)
  box.put(0, 0, tui.truncate(text, width), style)
  frame.put_frame(column, row, box)
}

pub fn draw(room: Room, edit screen: Frame) {
  if screen.columns < columns or screen.rows < rows {
    screen.put(0, 0, "The room needs {columns} by {rows}.", Style {})
    screen.put(0, 1, "Enlarge this, or press q.", Style {})
    return
  }

  var frame = Frame.new((columns, rows))
  paint_wall(edit frame)
  draw_title(room, edit frame)
  for drive in 0..4 { draw_cabinet(room, drive, edit frame) }
  draw_switch(room, edit frame)
  draw_memory(room, edit frame)
  draw_strips(room, edit frame)
  draw_cards(room, edit frame)
  draw_teletype(room, edit frame)
  draw_keys(room, edit frame)

  paint_wall(edit screen)
  screen.put_frame((screen.columns - columns) / 2, (screen.rows - rows) / 2, frame)
}

fn paint_wall(edit frame: Frame) {
  for row in 0..frame.rows { frame.put(0, row, " ".repeat(frame.columns), ink(steel)) }
}

fn draw_title(room: Room, edit frame: Frame) {
  frame.put(1, 0, "GOBLIN CENSUS TAPE ROOM", Style { ..ink(lit(room, green)), bold: true })
  (activity, color) = match room.machine {
    some(running) => (report.activity(running.ledger), chalk)
    none => ("The power is off", red)
  }

  // This isn't on the teletype, where it would push the roll call out before that had been seen.
  status = if room.is_census_saved {
    "{activity}. {report.census_saved(room.job)}"
  } else {
    activity
  }

  frame.put(columns - 1 - status.size, 0, status, ink(color))
}

table Lamp  | word: Str | color: Color {
  dark      | "OFF"     | shadow
  idle      | "IDLE"    | steel
  reading   | "READ"    | green
  writing   | "WRITE"   | amber
  rewinding | "REWIND"  | blue
  sorted    | "SORTED"  | green
}

fn lamp(room: Room, drive: Drive) -> Lamp {
  running = room.machine else return :dark
  ledger = running.ledger
  if room.reels.is_rewinding(drive) { return :rewinding }
  if ledger.stage is :finished {
    return if drive == ledger.final_drive() { :sorted } else { :idle }
  }

  if ledger.is_output(drive) { return :writing }
  if ledger.reels[drive].is_spent() and not room.reels.is_moving(drive) { :idle } else { :reading }
}

fn draw_cabinet(room: Room, drive: Drive, edit frame: Frame) {
  left = drive * cabinet_width
  inside = cabinet_width - 2
  case = ink(lit(room, steel))
  shown = lamp(room, drive)
  is_active = room.reels.is_moving(drive) or shown is :sorted

  frame.put(left, cabinet_row, "╭─ {letter(drive)} {"─".repeat(inside - 4)}╮", case)
  frame.put(left + 7, cabinet_row, " {shown.word} ", Style { ..ink(shown.color), bold: is_active })
  for row in 0..reels.picture_rows {
    pictures = "{room.reels.picture(drive, 0, row)} {room.reels.picture(drive, 1, row)}"
    frame.put(left, cabinet_row + 1 + row, "│", case)
    frame.append(pictures, ink(shown.color))
    frame.append("│", case)
  }

  frame.put(left, cabinet_row + 5, "│   ╰──   ──╯   │", case)
  frame.put(left + 7, cabinet_row + 5, "▟█▙", ink(if is_active { shown.color } else { shadow }))
  label = fitted(runs_label(room, drive), inside)
  spaced = if 0 < label.size <= inside - 2 { " {label} " } else { label }
  frame.put(left, cabinet_row + 6, "╰{centered(spaced, inside, "─")}╯", case)
}

fn runs_label(room: Room, drive: Drive) -> Text {
  running = room.machine else return ""
  if running.ledger.stage is :counting { return "" }
  pile = running.ledger.tally.pile_on(drive)
  if pile.dummies > 0 { return "{pile.real} + {pile.dummies} dummy" }
  if pile.real > 0 { pile.real.with_noun("run", "runs") } else { "" }
}

const switch_up = [" ▄█████▄ ", " ▀▀███▀▀ ", "   ▐█▌   ", "   ▐ ▌   ", "   ▐ ▌   "]
const switch_down = ["   ▐ ▌   ", "   ▐ ▌   ", "   ▐█▌   ", " ▄▄███▄▄ ", " ▀█████▀ "]

fn draw_switch(room: Room, edit frame: Frame) {
  is_on = room.machine is not none
  plate = ink(steel)
  frame.put(switch_column + 1, cabinet_row, "┏━━ ON ━━━┓", plate)
  for row, line in (if is_on { switch_up } else { switch_down }) {
    frame.put(switch_column + 1, cabinet_row + 1 + row, "┃", plate)
    frame.append(line, ink(if line.contains("█") { red } else { shadow }))
    frame.append("┃", plate)
  }

  frame.put(switch_column + 1, cabinet_row + 6, "┗━━ OFF ━━┛", plate)
}

// In a merge, each column is the buffer of the drive above it. Before that, memory holds one run.
fn memory_column(running: Machine, drive: Drive) -> List<AnyGoblin> {
  ledger = running.ledger
  if ledger.stage is :merging {
    return if ledger.is_output(drive) { running.pending_goblins() } else { running.waiting(drive) }
  }

  run = running.pending_goblins()
  copy run[min(drive * ledger.job.capacity(), run.size)..].first_items(ledger.job.capacity())
}

fn draw_memory(room: Room, edit frame: Frame) {
  for row in 0..memory_rows {
    frame.put(0, memory_row + row, " ".repeat(columns), ink(steel, panel))
  }

  label = ink(lit(room, steel), panel)
  frame.put(switch_column + 2, memory_row, "Working", label)
  frame.put(switch_column + 2, memory_row + 1, "memory", label)
  running = room.machine else {
    frame.put(switch_column + 2, memory_row + 2, "wiped", ink(red, panel))
    return
  }

  frame.put(switch_column + 2, memory_row + 2, "{running.goblins_held()}/{room.job.memory}", label)
  is_merging = running.ledger.stage is :merging
  for drive in 0..4 {
    is_outgoing = running.dealing_to is not none or (is_merging and running.ledger.is_output(drive))
    style = ink(if is_outgoing { amber } else { green }, panel)
    goblins = memory_column(running, drive)
    for row, goblin in goblins.first_items(memory_rows) {
      is_crowded = row == memory_rows - 1 and goblins.size > memory_rows
      text = if is_crowded { "and {goblins.size - row} more" } else { goblin.name() }
      put_boxed(
        drive * cabinet_width + 2,
        memory_row + row,
        cabinet_width - 2,
        text,
        style,
        edit frame,
      )
    }
  }
}

fn draw_rule(row: Int, title: Str, edit frame: Frame) {
  frame.put(0, row, "─".repeat(columns), ink(shadow))
  frame.put(1, row, " {title} ", ink(steel))
}

table Use | meaning: Str    | color: Color {
  needed  | "in use"        | green
  unsaved | "not yet saved" | amber
  guarded | "kept to redo"  | blue
  free    | "free to reuse" | shadow
}

// What a block is to the machine, and to the latest checkpoint.
fn use_of(room: Room, drive: Drive, index: Size) -> Use {
  is_saved = room.latest_card()?.ledger.reels[drive].has(index) else false
  is_needed = room.machine?.ledger.reels[drive].has(index) else false
  if is_needed {
    if is_saved { :needed } else { :unsaved }
  } else if is_saved {
    :guarded
  } else {
    :free
  }
}

const bars = ["▁", "▂", "▃", "▄", "▅", "▆", "▇"]

fn draw_strips(room: Room, edit frame: Frame) {
  title = match room.job.own {
    none => "Tapes, with names from A (low) to Z (high)"
    some(own) => "Tapes, in order of {own.order.name} from first (low) to last (high)"
  }

  draw_rule(strip_row, title, edit frame)
  for drive in 0..4 {
    row = strip_row + 1 + drive
    frame.put(0, row, " {letter(drive)} ", ink(steel))
    for cell, height in room.strips.heights(drive, bars.size) {
      bar = if height is some(level) { bars[level] } else { "·" }
      color = if height is none {
        shadow
      } else {
        use_of(room, drive, room.strips.block_at(cell)).color
      }

      frame.append(bar, ink(color))
    }
  }

  for row, kind in Use.all {
    frame.put(64, strip_row + 1 + row, "▪", ink(kind.color))
    frame.append(" {kind.meaning}", ink(steel))
  }
}

fn draw_cards(room: Room, edit frame: Frame) {
  draw_rule(card_row, "Checkpoints, with each tape's position: runs + dummies", edit frame)
  for slot, card in room.cards {
    row = card_row + 1 + slot
    match card {
      :blank => frame.put(1, row, "blank", ink(shadow))
      :whole(saved) => draw_checkpoint(saved, saved == room.latest_card(), row, edit frame)
      :torn if room.machine?.half_punched is some(next) => {
        frame.put(1, row, "No. {next.serial} punching ▘▝▖▗▘▖▝▘▗▖▘▝▗▘▖▝▖▗▘▝▖", ink(amber))
      }
      :torn => frame.put(1, row, "TORN ▘▝▖▗▘▖▝▘▗▖▘▝▗▘▖▝▖▗▘▝▖ rejected", ink(red))
    }
  }
}

fn draw_checkpoint(saved: Checkpoint, is_latest: Bool, row: Int, edit frame: Frame) {
  style = ink(if is_latest { chalk } else { shadow })
  frame.put(1, row, "No. {saved.serial} {if is_latest { "latest" } else { "previous" }}", style)
  for drive, head in saved.ledger.heads() {
    pile = saved.ledger.tally.pile_on(drive)
    entry = fitted("{letter(drive)} {head}: {pile.real}+{pile.dummies}", 14)
    frame.put(20 + 15 * drive, row, entry, style)
  }
}

fn draw_teletype(room: Room, edit frame: Frame) {
  paper = ink(:numbered(236), :numbered(187))
  for row in 0..teletype_lines {
    line = fitted(room.teletype.get(row) else "", columns - 1)
    put_boxed(0, teletype_row + row, columns, " {line}", paper, edit frame)
  }
}

fn draw_keys(room: Room, edit frame: Frame) {
  frame.put(0, rows - 1, "", ink(steel))
  for (key, action, is_set) in [
    ("space", "switch", false),
    ("t", "tear next checkpoint", room.will_tear),
    ("-/+", "speed {room.speed()}", false),
    ("p", "pause", room.is_paused),
    ("q", "quit", false),
  ] {
    frame.append(" {key} ", Style { ..ink(chalk), bold: true })
    frame.append(action, Style { ..ink(if is_set { red } else { steel }), reverse: is_set })
    frame.append(" ", ink(steel))
  }
}
