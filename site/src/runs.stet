// Writes a list of step numbers briefly, as in "4–6, 9".

// The numbers from `first` to `last`, with both included.
data Run { first: Int, last: Int } where first <= last

fn runs_in(numbers: [Int]) -> List<Run> {
  claim result.flat_map(run => range_list(run.first, run.last + 1)) == numbers

  var runs = List<Run>()
  for at, number in numbers {
    invariant runs.flat_map(run => range_list(run.first, run.last + 1)) == numbers[..at]

    if runs.last() is some(run) and run.last + 1 == number {
      first = run.first
      _ = runs.pop()
      runs.push(Run { first, last: number })
    } else {
      runs.push(Run { first: number, last: number })
    }
  }

  runs
}

fn Run.text(self) -> Text {
  claim result == "{@first}–{@last}" or (result == "{@first}" and @first == @last)
  claim not result.bytes.has('\n')

  if @first == @last { "{@first}" } else { "{@first}–{@last}" }
}

pub fn ranges(numbers: [Int]) -> Text {
  claim result == runs_in(numbers).map(run => run.text()).join(", ")
  claim not result.bytes.has('\n')

  runs_in(numbers).map(run => run.text()).join(", ")
}

expect ranges([1, 2, 3, 5, 7, 8]) == "1–3, 5, 7–8"
