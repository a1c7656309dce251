// What a roll call of either kind can find wrong with the final tape.

pub type Discrepancy =
  | stranger(number: u64)
  | out_of_order(number: u64)
  | missing(count: Int)
  | altered

pub Discrepancy is Shown {
  fn text(self) -> LogLine {
    match self {
      :stranger(number) => "goblin {number} on the final tape isn't in the census"
      :out_of_order(number) => "goblin {number} on the final tape is repeated or out of order"
      :missing(count) => "the final tape is {count} short of the census"
      :altered => "the goblins on the final tape aren't those of the census"
    }
  }
}
