import ./fakes { FakeHardware }
import ./hardware { Hardware }
import ./ledger { Job, Ledger, Reel }

with Hardware = FakeHardware {}

const job = Job { goblins: 240, memory: 16, seed: 1 }

fn picture(shown: Room, size: (Int, Int) = (80, 24)) -> Text {
  var frame = Frame.new(size)
  draw(shown, edit frame)
  frame.text()
}

test "the first phase shows its drives, runs and dummies" {
  var shown = room.enter(job, 0)
  while shown.machine?.ledger.stage != :merging { shown.run_for(100ms) }
  lines = picture(shown).lines().map(line => copy line)
  expect lines[0].ends_with("Phase 1 of 4: merging A, B and C onto D")
  expect lines[1].count("REWIND") == 4
  expect lines[7].starts_with("╰─── 7 runs ────╯╰─ 5 + 1 dummy ─╯╰─ 3 + 1 dummy ─╯")
}

test "the goblins in working memory vanish with the power" {
  var shown = room.enter(job, 0)
  while shown.machine?.dealing_to is none { shown.run_for(100ms) }
  names = (shown.machine?.pending_goblins() else []).map(goblin => goblin.name())
  expect names.size == 16 and names.all(name => picture(shown).contains(name))
  shown.throw_switch()
  expect not names.any(name => picture(shown).contains(name))
}

test "a sort can be drawn at any point, however large its census and its memory" {
  (goblins, memory) = each((0, 4), (1, 4096), (30, 8), (3000, 400))
  var shown = room.enter(Job { goblins, memory, seed: 1 }, 3)
  while not shown.is_roll_called {
    shown.run_for(700ms)
    expect picture(shown).lines().size == 24
  }

  expect picture(shown).contains("SORTED")
}

test "the room is centered on a large screen, and a small one says what it needs" {
  shown = room.enter(job, 0)
  expect picture(shown, (100, 30)).lines()[3].starts_with("{" ".repeat(11)}GOBLIN")
  expect picture(shown, each((79, 24), (80, 23))).starts_with("The room needs 80 by 24.")
}

// Hardware whose tapes are only on the ledger.
type CardsOnly {}

CardsOnly is Hardware {
  forward is_blank, write_block, sync_tapes, read_card, punch_card, sync_card, wipe_card

  fn read_block(self, _drive: Drive, _index: Size, edit _bytes: [u8]) -> Bool { false }
}

// A room that has dealt this many runs, each of four blocks.
fn having_dealt(runs: Int) -> Room {
  var dealt = Ledger { ..Ledger.new(Job { ..job, goblins: 16 * runs }), stage: :dealing }
  dealt.reels[3] = Reel { start: 4 * runs, end: 4 * runs }
  for _ in 0..runs { dealt.reels[dealt.tally.deal()].end += 4 }
  Hardware.cards[1] = checkpoint.following(none, dealt).card()
  with Hardware = CardsOnly {} { room.enter(dealt.job, 0) }
}

test "a card's run counts aren't cut short by the next tape's" {
  lines = picture(having_dealt(125_000)).lines().map(line => copy line)
  expect lines[card_row + 2].trim_end()
    == " No. 1 latest       A 220976: …    B 178540: …    C 100484: …    D 500000: 0+0"
}

fn numbers_in(text: Str) -> List<Int> {
  text.replace(",", "").split_in(not_digits).filter_map(word => word.to_int())
}

const not_digits = ascii_set_where(c => c is not '0'..='9')

fn counts_in(shown: Ledger) -> List<Int> {
  piles = [0, 1, 2, 3].map(drive => shown.tally.pile_on(drive))
  piles.flat_map(pile => [pile.real, pile.dummies]) + shown.heads()
}

test "however large the sort, each number that's drawn is drawn whole" {
  var shown = having_dealt(3.pow(each(1..=14)))
  while shown.machine?.ledger.stage != :merging { shown.run_for(100ms) }
  running = shown.machine else panic("the power is on")
  saved = shown.latest_card() else panic("a checkpoint has been saved")

  // Only ASCII can part two numbers.
  lines = picture(shown).lines().map(line => {
    line.char_list().map(c => if Int(c) < 128 { "{c}" } else { " " }).join("")
  })

  for (row, numbers) in [
    (cabinet_row + 6, counts_in(running.ledger)),
    (card_row + 1 + saved.slot(), counts_in(saved.ledger) + [saved.serial]),
    (teletype_row + 1, numbers_in(shown.teletype[1])),
  ] {
    drawn = numbers_in(lines[row])
    expect drawn.size >= 3 and drawn.filter(number => not numbers.has(number)) == []
  }
}
