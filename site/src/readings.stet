// The figures beside the dish. They're worked out from the lattice, and not kept apart from it.
import ./bench
import ./census
import ./figures
import ./history
import ./lattice
import ./palette

pub view Readings() {
  live counts = census.of(bench.lab.world.lattice)
  live now = figures.of(bench.lab.world.lattice)
  live gained = @now.bonds - bench.lab.world.first_bonds

  <section aria-label="Readings">
    <dl class="figures">
      <div><dt>"Bonds"</dt><dd id="bonds">{@now.bonds.with_commas()}</dd></div>
      <div><dt>"Holes"</dt><dd id="holes">{@now.holes.with_commas()}</dd></div>
      <div><dt>"Pieces"</dt><dd id="pieces">{@now.pieces.with_commas()}</dd></div>
      <div><dt>"Change"</dt><dd id="change" class.lost={@gained < 0}>{signed(@gained)}</dd></div>
      <div><dt>"Atoms"</dt><dd id="atoms">{@counts.sum().with_commas()}</dd></div>
    </dl>
    <Chart/>
  </section>
  <section>
    <h2>"Atoms by neighbors"</h2>
    <ul class="legend">
      for neighbors in reverse 0..7 {
        <LegendRow neighbors={neighbors} count={@counts[neighbors]}/>
      }
    </ul>
  </section>
}

view Chart() {
  live chart = bench.lab.world.chart()

  <h2 id="chart-title">"Bonds over the last minute"</h2>
  <div class="chart">
    // The box is a little wider than the line, so that its corners don't hide the line's end.
    <svg
      viewBox="0 0 {history.length + 6} 100"
      preserveAspectRatio="none"
      role="img"
      aria-labelledby="chart-title"
    >
      <polyline points={@chart.points()}/>
    </svg>
    <small>"high " <span>{@chart.highest().with_commas()}</span></small>
    <small>"low " <span>{@chart.lowest().with_commas()}</span></small>
  </div>
}

const places = [
  "free", "dangling", "perched", "on a corner", "on a face", "by a gap", "in the bulk",
]

view LegendRow(neighbors: lattice.Neighbors, count: Int) {
  live hex = palette.hexes[neighbors]

  <li>
    <svg viewBox="0 0 20 20" role="img" aria-label={neighbors.with_noun("neighbor", "neighbors")}>
      <circle cx="10" cy="10" r="10" fill="rgb({@hex >> 16} {(@hex >> 8) & 0xff} {@hex & 0xff})"/>
      <text x="10" y="14.5" class.on-dark={neighbors == 6}>{neighbors}</text>
    </svg>
    <span>{places[neighbors]}</span>
    <span class="count">{count.with_commas()}</span>
  </li>
}

fn signed(number: Int) -> Text {
  if number < 0 { "−{(-number).with_commas()}" } else { "+{number.with_commas()}" }
}
