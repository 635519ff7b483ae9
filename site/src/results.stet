// What each run began and ended with.
import ./figures { Figures }
import ./recipe { Recipe }
import ./world { Crystal }

const most_rows = 6

// A crystal that's been put by. Nothing can change it, so its figures stay true.
pub type Sample { pub readonly crystal: Frozen<Crystal>, pub readonly figures: Figures }
  claim @figures.are_true_of(@crystal.lattice)

pub fn Sample.new(crystal: Crystal) -> Sample {
  Sample { crystal: Frozen.of(crystal), figures: figures.of(crystal.lattice) }
}

// `ticks` is how many were done.
pub data Row { number: Int, recipe: Recipe, ticks: Int, before: Sample, after: Sample }

pub fn Row.was_stopped(self) -> Bool { @ticks < @recipe.total() }

// The rows are those of the latest six runs, newest first.
pub type Results { pub readonly rows: List<Row> = [], pub readonly runs: Int = 0 }
  claim @rows.size == min(@runs, 6)
  claim every k, row in @rows { row.number == @runs - k }

pub fn Results.new() -> Results { Results {} }

pub fn Results.add(edit self, recipe: Recipe, ticks: Int, before: Sample, after: Sample) {
  claim @runs == old @runs + 1
  claim identical(@rows[0], Row { number: @runs, recipe, ticks, before, after })
  claim every k in 1..@rows.size { identical(@rows[k], (old @rows)[k - 1]) }

  @runs += 1
  @rows.insert(0, Row { number: @runs, recipe, ticks, before, after })
  @rows.truncate(most_rows)
}
