// The table of results, with each row's Before and After.
import fields
import extra/data_table { column }
import ./bench
import ./results { Row, Sample }

// A row as it's worded.
data Entry { number: Int, run: Text, recipe: Text, bonds: Text, holes: Text, pieces: Text }

Entry is fields.Fields

fn entry_for(row: Row) -> Entry {
  (recipe, before, after) = (row.recipe, row.before.figures, row.after.figures)
  Entry {
    number: row.number,
    run: "{row.number}. {row.before.crystal.specimen.title}",
    recipe: "{recipe.kelvin.with_commas()} K, hold\u{a0}{recipe.hold.with_commas()}, cool\u{a0}{recipe.cooling.with_commas()}",
    bonds: change(before.bonds, after.bonds),
    holes: change(before.holes, after.holes),
    pieces: change(before.pieces, after.pieces),
  }
}

fn change(before: Int, after: Int) -> Text { "{before.with_commas()} → {after.with_commas()}" }

const columns = [
  column("run", "Run", sortable: false),
  column("recipe", "Recipe", sortable: false),
  column("bonds", "Bonds", sortable: false),
  column("holes", "Holes", sortable: false),
  column("pieces", "Pieces", sortable: false),
  data_table.actions_column("Bring back"),
]

pub view Logbook() {
  live rows = bench.lab.results.rows
  live table = data_table.table(@rows.map(entry_for), entry => "{entry.number}", columns)

  <section class="results" aria-labelledby="results-title">
    <header>
      <h2 id="results-title">"Results"</h2>
      if bench.is_running { <small>"A run locks Before and After."</small> }
    </header>
    if @rows.is_empty() {
      <p>"Each run adds a row here."</p>
    } else {
      // The key scrolls it back to the top when a row is added there.
      <data_table.Table key={bench.lab.results.runs} table={@table} label="Results" cards={false}>
        view cell(entry, field) {
          row = @rows.first_where(row => row.number == entry.number) else return
          match field {
            "run" => {
              <strong>{entry.run}</strong>
              if row.was_stopped() {
                <small>" Stopped at {row.ticks.with_noun("tick", "ticks")}"</small>
              }
            }
            "actions" => {
              <Recall label="Before" number={row.number} sample={row.before}/>
              <Recall label="After" number={row.number} sample={row.after}/>
            }
            else => "{@table.cell_text(entry, field)}"
          }
        }
      </data_table.Table>
    }
  </section>
}

view Recall(label: Str, number: Int, sample: Sample) {
  <button
    class="small"
    aria-label="{label} run {number}"
    disabled={bench.is_running}
    on.click={bench.bring_back(sample)}
  >
    {label}
  </button>
}
