// Why a tape that passes the roll call is the sorted census.
part of made_up_roll_call

// Whether each goblin is one of the census, and comes strictly after the last.
spec fn all_pass(job: Job, goblins: [Record]) -> Bool {
  opaque

  claim if goblins.size == 0 { result }

  record.is_rising(goblins)
    and every one in goblins { census.is_member(job.seed, job.goblins, one) }
}

spec fn Sheet.after(self, width: record.Width) -> [Record] { @before + all_in(@records, width) }

spec fn Sheet.is_called(self, job: Job) -> Bool {
  @discrepancy is not none
    or not all_pass(job, @before)
    or all_pass(job, @after(job.made_up_width()))
}

// Whether each sheet follows the last, up to `heard`. If the first is empty, they all are.
spec fn is_stack(stack: Stack, width: record.Width, heard: [Record]) -> Bool {
  (every at in 1..stack_size { stack[at].before == stack[at - 1].after(width) })
    and heard == stack[stack_size - 1].after(width)
    and (stack[0].records.size > 0 or heard == stack[0].before)
}

spec fn Reader.is_done(self) -> Bool {
  @index >= @ledger.reels[@ledger.final_drive()].end or @damage is not none
}

spec fn Reader.has_heard(self, blocks: [List<Record>]) -> Bool {
  @index <= blocks.size and @heard == blocks[..@index].flat_map(goblins => goblins)
}

proof fn one_more_sheet(job: Job, before: [Record], sheet: [Record]) {
  claim if all_pass(job, before)
      and record.is_rising([before.last() else record.before_all] + sheet)
      and (every at in 0..sheet.size { census.is_member(job.seed, job.goblins, sheet[at]) }) {
    all_pass(job, before + sheet)
  }
}

// No number is repeated, so if there are enough goblins, none is missing.
proof fn counting_is_enough(job: Job, goblins: [Record]) {
  require all_pass(job, goblins), goblins.size >= job.goblins
  claim is_sorted_census(job, goblins)

  pigeonhole_in_range(goblins, one => Int(one.number), 1, job.goblins + 1)
}
