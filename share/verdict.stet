// What an inspector says of a piece of cloth.

pub table Mark | label: Str {
  passed       | "Pass"
  failed       | "Fail"
}

// How many inspectors have said each thing of one sample.
pub data Tally { passed: Size, failed: Size }

// This is none for a tie, and for a sample that nobody has judged.
pub fn Tally.majority(self) -> Mark? {
  claim (result == :passed) == (@passed > @failed)
  claim (result == :failed) == (@failed > @passed)

  if @passed == @failed { return none }
  if @passed > @failed { :passed } else { :failed }
}

pub fn Tally.has_majority(self) -> Bool {
  claim result == (@passed != @failed)

  @majority() is not none
}

pub fn Tally.is_tied(self) -> Bool { @passed == @failed and @passed > 0 }

pub fn Tally.outcome(self) -> Text {
  match @majority() {
    some(:passed) => "Passed"
    some(:failed) => "Failed"
    none => if @is_tied() { "Tied" } else { "Not judged" }
  }
}
