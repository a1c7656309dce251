import system { FakeDisk }
import ./fakes { FakeHardware }
import ./goblin
import ./hardware { Hardware }
import ./ledger { Job, Ledger, Reel }
import ./own_fakes { awkward_lines, census_of, job_for }
import ./own_goblin { Column }
import ./source { Given, Source }

with Hardware = FakeHardware {}, Fs, Disk, FileInfo, FileControl = FakeDisk.new()

const job = Job { goblins: 240, memory: 16, seed: 1 }

fn picture(shown: Room, size: (Int, Int) = (80, 24)) -> Text {
  var frame = Frame.new(size)
  draw(shown, edit frame)
  frame.text()
}

test "the first phase shows its drives, runs and dummies" {
  var shown = room.enter(job, 0)
  while shown.machine?.ledger.stage != :merging { shown.run_for(100ms) }
  lines = picture(shown).lines().map(line => copy line)
  expect lines[0].ends_with("Phase 1 of 4: merging A, B and C onto D")
  expect lines[1].count("REWIND") == 4
  expect lines[7].starts_with("╰─── 7 runs ────╯╰─ 5 + 1 dummy ─╯╰─ 3 + 1 dummy ─╯")
}

test "the goblins in working memory vanish with the power" {
  var shown = room.enter(job, 0)
  while shown.machine?.dealing_to is none { shown.run_for(100ms) }
  names = (shown.machine?.pending_goblins() else []).map(goblin => goblin.name())
  expect names.size == 16 and names.all(name => picture(shown).contains(name))
  shown.throw_switch()
  expect not names.any(name => picture(shown).contains(name))
}

test "a sort can be drawn at any point, however large its census and its memory" {
  (goblins, memory) = each((0, 4), (1, 4096), (30, 8), (3000, 400))
  var shown = room.enter(Job { goblins, memory, seed: 1 }, 3)
  while not shown.is_roll_called {
    shown.run_for(700ms)
    expect picture(shown).lines().size == 24
  }

  expect picture(shown).contains("SORTED")
}

test "the room is centered on a large screen, and a small one says what it needs" {
  shown = room.enter(job, 0)
  expect picture(shown, (100, 30)).lines()[3].starts_with("{" ".repeat(11)}GOBLIN")
  expect picture(shown, each((79, 24), (80, 23))).starts_with("The room needs 80 by 24.")
}

// Hardware whose tapes are only on the ledger.
type CardsOnly {}

CardsOnly is Hardware {
  forward is_blank, write_block, sync_tapes, read_card, punch_card, sync_card, wipe_card

  fn read_block(self, _drive: Drive, _index: Size, edit _bytes: [u8]) -> Bool { false }
}

// A room that has dealt this many runs, each of four blocks.
fn having_dealt(runs: Int) -> Room {
  var dealt = Ledger { ..Ledger.new(Job { ..job, goblins: 16 * runs }), stage: :dealing }
  dealt.reels[3] = Reel { start: 4 * runs, end: 4 * runs }
  for _ in 0..runs { dealt.reels[dealt.tally.deal()].end += 4 }
  Hardware.cards[1] = checkpoint.following(none, dealt).card()
  with Hardware = CardsOnly {} { room.enter(dealt.job, 0) }
}

test "a card's run counts aren't cut short by the next tape's" {
  lines = picture(having_dealt(125_000)).lines().map(line => copy line)
  expect lines[card_row + 2].trim_end()
    == " No. 1 latest       A 220976: …    B 178540: …    C 100484: …    D 500000: 0+0"
}

fn numbers_in(text: Str) -> List<Int> {
  text.replace(",", "").split_in(not_digits).filter_map(word => word.to_int())
}

const not_digits = ascii_set_where(c => c is not '0'..='9')

fn counts_in(shown: Ledger) -> List<Int> {
  piles = [0, 1, 2, 3].map(drive => shown.tally.pile_on(drive))
  piles.flat_map(pile => [pile.real, pile.dummies]) + shown.heads()
}

test "however large the sort, each number that's drawn is drawn whole" {
  var shown = having_dealt(3.pow(each(1..=14)))
  while shown.machine?.ledger.stage != :merging { shown.run_for(100ms) }
  running = shown.machine else panic("the power is on")
  saved = shown.latest_card() else panic("a checkpoint has been saved")

  // Only ASCII can part two numbers.
  lines = picture(shown).lines().map(line => {
    line.char_list().map(c => if Int(c) < 128 { "{c}" } else { " " }).join("")
  })

  for (row, numbers) in [
    (cabinet_row + 6, counts_in(running.ledger)),
    (card_row + 1 + saved.slot(), counts_in(saved.ledger) + [saved.serial]),
    (teletype_row + 1, numbers_in(shown.teletype[1])),
  ] {
    drawn = numbers_in(lines[row])
    expect drawn.size >= 3 and drawn.filter(number => not numbers.has(number)) == []
  }
}

// Sorts the lines as the user's own census, and looks at the room as it goes. Returns it at the
// end.
fn watch(lines: [Text], order: Column, look: fn(Room)) -> Room {
  file = census_of(lines)
  own_job = job_for(file, 16, order)
  with Source = Given { file } {
    var shown = room.enter(own_job, 2)
    while not shown.is_roll_called {
      shown.run_for(1s)
      look(shown)
    }

    shown
  }
}

// The picture without its bar charts.
fn without_strips(shown: Room) -> List<Text> {
  lines = picture(shown).lines().map(line => copy line)
  lines[..strip_row] + lines[card_row..]
}

test "the user's goblins appear just as the same made-up ones do" {
  lines = List.filled_by(40, at => copy goblin.made_up(1, u64(at + 1)).line().trim_end())
  var own = List<List<Text>>()
  _ = watch(lines, :name, shown => own.push(without_strips(shown)))

  with Hardware = FakeHardware {} {
    var shown = room.enter(Job { ..job, goblins: 40 }, 2)
    for expected in own {
      shown.run_for(1s)
      expect without_strips(shown) == expected
    }
  }
}

test "a run slopes upward in any order, however alike its goblins are" {
  alike = List.filled_by(90, at => "Ёжик {at % 7}\t1\tБолото\tвор\t{1000 + at % 3}\t0\t0")
  shown = watch(each(awkward_lines(90, 1), alike), each(Column.all), _ => {})
  drive = shown.latest_card()?.ledger.final_drive() else panic("the sort has finished")
  strip = picture(shown).lines()[strip_row + 1 + drive].char_list()[3..63].map(bar => "{bar}")
  expect strip.is_sorted() and strip[0] == "▁" and strip[59] == "▇"
  expect room.enter(shown.job, 0).strips == shown.strips
}

test "no long or wide name spoils the picture" {
  name = each(
    "G".repeat(180),
    "小鬼".repeat(30),
    "x" + "👺".repeat(40),
    "e\u{301}".repeat(60),
    "\u{202e}gob",
  )
  lines = List.filled_by(20, at => "{name}\t{at}\t小\t鬼\t007\t1\t0")
  cut = tui.truncate(name, 15).replace("\u{202e}", "")
  var times_seen = 0
  ended = watch(lines, :name, shown => {
    drawn = picture(shown).lines().map(line => copy line)
    expect drawn.size == 24 and drawn.all(line => tui.display_width(line) <= 80)
    (names, label) = drawn[memory_row].cut_text("Working")
    expect tui.display_width(names) == 70 and label is not none
    expect names.words().all(word => word == cut)
    times_seen += names.count(cut)
  })

  expect times_seen > 0
  expect ended.teletype[1] == "First: {name} of 小, 鬼, aged 7, with 1 tooth."
  first = copy picture(ended).lines()[teletype_row + 1].trim_end()
  expect first.starts_with(" First: {cut.trim_suffix("…")}")
  expect first.ends_with(if name.size > 100 { "…" } else { "tooth." })
}
