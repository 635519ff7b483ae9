import shading { vec2 }
import ./dish
import ./figures { Figures }
import ./helpers { Across, Height, Job, drag_along, fast_pace, recount, slow_pace, y_of }
import ./history { History }
import ./plane
import ./recipe { quench, slow_cool }
import ./results { Row }
import ./world { Crystal }

// A punch in Scratches' solid crystal, at a tool size of 90%.
const punch_at = vec2(72, 42 * plane.row_height)
const punch = Stroke { from: punch_at, to: punch_at, radius: 4.5 }

fn Lab.is_all_at(self, kelvin: Kelvin) -> Bool { @world.heat.kelvins.all(other => other == kelvin) }

fn Lab.latest(self) -> Row { @results.rows[0] }

// A stroke of the press that's under way, or else the first of a new one.
fn Lab.work(edit self, tool: Tool, stroke: Stroke) {
  @begin_press(tool)
  @apply(tool, stroke)
}

fn Lab.run_through(edit self, recipe: Recipe) {
  @start(recipe)
  while @run() is not none { @step(cold, none, fast_pace) }
}

test "at the slow pace, a run holds and then cools on time, through a minute's pause" {
  set_time_limit(2m)
  var lab = Lab(1), steps = 0
  lab.start(Recipe { kelvin: 1000, hold: 3000, cooling: 6000 })
  while lab.run() is some(run) {
    ticks = run.ticks()
    expect ticks == steps * 12
    if ticks <= 3000 { expect lab.is_all_at(1000) }
    if ticks == 6000 {
      expect lab.is_all_at(510)
      paused = copy lab
      for _ in 0..3600 { lab.step(cold, none, 0.0) }
      expect lab.run() == paused.run() and lab.world.lattice == paused.world.lattice
      expect lab.is_all_at(510)
    }

    lab.step(cold, none, slow_pace)
    steps += 1
  }

  // That's 12.5 seconds.
  expect steps == 750 and lab.is_all_at(20)
  expect lab.latest().ticks == 9000 and not lab.latest().was_stopped()
}

test "the tools, the flame, the oven and a second Run make no difference to a run" {
  var left_alone = Lab(1), meddled = Lab(1)
  left_alone.start(slow_cool)
  meddled.start(slow_cool)
  for tool in Tool.all {
    meddled.work(tool, punch)
    meddled.start(quench)
    meddled.step(1000, Flame { at: punch_at, radius: 10, kelvin: 2400 }, slow_pace)
    left_alone.step(cold, none, slow_pace)
    expect meddled == left_alone
  }
}

test "Stop or a new specimen ends a run at 20 K, and then nothing moves" {
  loads = each(false, true)
  var lab = Lab(1)
  lab.start(slow_cool)
  for _ in 0..5 { lab.step(cold, none, fast_pace) }
  if loads { lab.load(:wires) } else { lab.stop() }
  expect lab.run() is none and lab.is_all_at(20)

  stopped = lab.world.lattice
  for _ in 0..60 { lab.step(cold, none, fast_pace) }
  expect lab.world.lattice == stopped
}

test "Stop leaves a warm dish warm when there's no run" {
  var lab = Lab(1)
  lab.step(800, none, slow_pace)
  warm = copy lab
  lab.stop()
  expect lab == warm
}

test "a quench leaves a foam, and a slow cool from the same start heals the slab" {
  set_time_limit(3m)
  var lab = Lab(1)
  lab.run_through(quench)
  quenched = lab.latest()
  expect quenched.before.figures == Figures { bonds: 13_569, holes: 3, pieces: 2 }
  foam = quenched.after.figures
  expect 10_400 <= foam.bonds <= 11_300 and foam.holes > 100 and foam.pieces > 200
  for _ in 0..600 { lab.step(cold, none, fast_pace) }
  expect recount(lab.world.lattice) == foam

  lab.bring_back(quenched.before)
  lab.run_through(slow_cool)
  cooled = lab.latest()
  expect cooled.before == quenched.before
  healed = cooled.after.figures
  expect healed.bonds > 13_400 and healed.holes < 10 and healed.pieces < 20

  for row in [quenched, cooled, quenched, cooled] {
    lab.bring_back(row.after)
    expect recount(lab.world.lattice) == row.after.figures
  }
}

// The two cases punch in different places, and roll different dice.
test "README.md's first experiment comes out as it says" {
  set_time_limit(3m)
  (seed, x, row) = each((u32(1), F32(72), 42), (u32(2), F32(64), 39))
  var lab = Lab(seed)
  lab.drag(:punch, row, from_x: x, to_x: x)
  lab.end_press()
  lab.run_through(quench)
  Row { before: punched, after: foam, .. } = lab.latest()
  expect punched.figures.bonds < 13_569 and punched.figures.holes == 4
  expect 10_400 <= foam.figures.bonds <= 11_300
  expect foam.figures.holes > 100 and foam.figures.pieces > 200

  lab.bring_back(punched)
  lab.run_through(slow_cool)
  healed = lab.latest().after.figures
  expect lab.latest().before == punched
  expect healed.bonds > 13_400 and healed.holes < 10 and healed.pieces < 20
}

test "Before brings back a punched slab and its bed, after work on another specimen" {
  set_time_limit(2m)
  var lab = Lab(1)
  lab.work(:punch, punch)
  punched = copy lab.world
  lab.run_through(quench)
  lab.load(:mist)
  lab.work(:carve, Stroke { from: vec2(2, 20), to: vec2(126, 40), radius: 5.6 })
  lab.work(:build, Stroke { from: vec2(2, 4), to: vec2(60, 4), radius: 1.5 })
  for _ in 0..20 { lab.step(800, none, slow_pace) }

  lab.bring_back(lab.latest().before)
  world = lab.world
  expect world.specimen == :slab and lab.is_all_at(20)
  expect world.lattice == punched.lattice and world.bed == punched.bed
  expect lab.latest().before.figures == Figures { bonds: 13_533, holes: 4, pieces: 2 }
  expect world.lattice.bonds - world.first_bonds == -36
  expect world.bed.spares(world.lattice).size == 650
  expect world.history == History(13_533)
  expect world.trips.map(trip => trip.position()) == world.lattice.homes.map(plane.center)
}

type Deed =
  | cut(Tool)
  | warm
  | choose(Specimen)
  | start
  | play
  | stop
  | recall(row: u8, is_after: Bool)

// The crystal, read from the world field by field.
fn Lab.seen(self) -> Crystal {
  World { specimen, lattice, bed, first_bonds, .. } = @world
  Crystal { specimen, lattice, bed, first_bonds }
}

// The plain record has each run's two crystals, and forgets none.
test "the rows keep just what the latest six runs began and ended with, whatever is done" (
  earlier_runs: u8,
  deeds: List<Deed>,
) {
  set_time_limit(3m)
  var lab = Lab(1), record = List<(Crystal, Crystal)>(), began: Crystal? = none
  var all = List<Deed>()
  for _ in 0..earlier_runs % 7 { all.extend([:start, :play, :stop]) }
  for k, deed in all + deeds + [Deed.stop] {
    was = lab.seen()
    if deed is :stop | :choose(_) and began.take() is some(first) { record.push((first, was)) }
    match deed {
      :cut(tool) => lab.work(tool, Stroke { ..punch, from: vec2(F32(k * 7 % 128), 20) })
      :warm => lab.step(2400, none, 1.0)
      :choose(specimen) => lab.load(specimen)
      :start => {
        lab.start(slow_cool)
        began = began else was
      }
      :play => lab.step(cold, none, 1.0)
      :stop => lab.stop()
      :recall(index, is_after) => {
        row = lab.results.rows.get(index % 6) else continue
        lab.bring_back(if is_after { row.after } else { row.before })
        (first, last) = record[row.number - 1]
        expect lab.seen() == if began is not none { was } else if is_after { last } else { first }
      }
    }
  }

  expect lab.results.rows.size == min(record.size, 6)
  for k, row in lab.results.rows {
    (first, last) = record[record.size - 1 - k]
    expect row.number == record.size - k and row.was_stopped()
    expect row.before.crystal.value == first and row.after.crystal.value == last
    if k == 0 {
      expect (row.before.figures, row.after.figures)
        == (recount(first.lattice), recount(last.lattice))
    }
  }
}

// One drag along a row, in some equal moves, with the button still down.
fn Lab.drag(edit self, tool: Tool, row: Int, from_x: F32 = 2, to_x: F32 = 126, moves: Int = 1) {
  for stroke in drag_along(tool, y_of(row), from_x, to_x, moves) { @work(tool, stroke) }
}

fn Lab.make_punch(edit self) {
  @work(:punch, punch)
  @end_press()
}

fn Lab.spare_count(self) -> Int { @world.bed.spares(@world.lattice).size }

test "one Undo takes back a whole drag, with the heap and the mark that it raised" {
  var lab = Lab(1)
  for row in [14, 20, 26] {
    lab.drag(:carve, row)
    lab.end_press()
  }

  heaped = lab.seen()
  expect dish.row(heaped.bed.spares(heaped.lattice)[0]) < 76
  lab.drag(:carve, 32, moves: 20)
  lab.end_press()
  expect not lab.world.bed.looks_like(heaped.bed, heaped.lattice)

  lab.undo()
  expect lab.seen() == heaped and not lab.can_undo()
}

test "Undo fills a punched hole, and keeps the healing, the heat and the chart" {
  var lab = Lab(1)
  lab.make_punch()
  punched = lab.world.lattice
  flame = Flame { at: vec2(32, 46 * plane.row_height), radius: 10, kelvin: 800 }
  for _ in 0..180 { lab.step(cold, flame, fast_pace) }
  warmed = copy lab.world
  expect warmed.lattice.bonds > punched.bonds

  lab.undo()
  expect lab.world.lattice.bonds == warmed.lattice.bonds + 36 and lab.spare_count() == 577
  expect recount(lab.world.lattice).holes == recount(warmed.lattice).holes - 1
  expect lab.world.heat == warmed.heat and lab.world.history == warmed.history
  for atom, home in Lab(1).world.lattice.homes {
    expect lab.world.lattice.homes[atom]
      == if punched.homes[atom] == home { warmed.lattice.homes[atom] } else { home }
  }
}

test "Build over spare atoms moves none, and is undone by itself, whatever came before" {
  follows_punch = each(false, true)
  var lab = Lab(1)
  if follows_punch { lab.make_punch() }
  lab.drag(:build, 87, from_x: 10, to_x: 30)
  lab.end_press()
  first = lab.seen()
  lab.drag(:build, 87, from_x: 100, to_x: 120)
  lab.end_press()
  expect lab.world.lattice == first.lattice and lab.spare_count() < 577

  lab.undo()
  expect lab.seen() == first and not lab.can_undo()
}

test "Undo during a press takes back just that one, which uses the step up if it changed anything" {
  (tool, row, changes) =
    each((Tool.carve, 20, true), (Tool.build, 87, true), (Tool.carve, 4, false))
  var lab = Lab(1)
  lab.make_punch()
  punched = lab.seen()
  lab.drag(tool, row, from_x: 20, to_x: 40)
  lab.undo()
  expect lab.seen() == punched and lab.can_undo() == not changes
}

// A short drag through empty space, the bulk, the top of the bed or the inside of it.
table Place | row: Int {
  space     | 4
  bulk      | 60
  surface   | 84
  depths    | 87
}

data Dab { builds: Bool, tool: Tool, place: Place, is_far_left: Bool }

// All that a press can be seen to change.
fn Lab.looks(self) -> (List<dish.Site>, List<dish.Site>, List<dish.Site>) {
  (
    @world.lattice.homes,
    dish.sites_where(site => @world.bed.has(site)),
    @world.bed.spares(@world.lattice),
  )
}

test "in a cold dish, Undo takes back the latest press that changed anything, and no other" (
  dabs: [Dab; 4],
  lets_go: Bool,
) {
  set_time_limit(3m)
  var lab = Lab(1), wanted = lab.looks(), drawn = copy lab.world.bed.is_drawn, is_offered = false
  for k, dab in dabs {
    (looks, was_drawn) = (lab.looks(), lab.world.bed.is_drawn)
    tool = if dab.builds { Tool.build } else { dab.tool }
    left: F32 = if dab.is_far_left { 30 } else { 40 }
    lab.drag(tool, dab.place.row, from_x: left, to_x: left + 4)
    is_held = k == 3 and not lets_go and tool != :warm
    if not is_held { lab.end_press() }
    if lab.looks() != looks or is_held {
      (wanted, drawn, is_offered) = (looks, copy was_drawn, true)
    } else {
      // Build has drawn over these, which won't show unless they hop into the bed.
      for atom, is_drawn in lab.world.bed.is_drawn {
        if is_drawn and not was_drawn[atom] { drawn[atom] = true }
      }
    }
  }

  is_used_up = lab.looks() != wanted
  expect lab.can_undo() == is_offered
  lab.undo()
  expect lab.looks() == wanted and lab.world.bed.is_drawn == drawn
  if is_used_up { expect not lab.can_undo() }
}

// A drag that makes one stroke, and then turns twice.
data Path { first: Job, turns: [(Across, Height); 2] }

fn Path.strokes(self) -> List<Stroke> {
  second = Job { ..@first, from: @first.to, to: @turns[0] }
  third = Job { ..@first, from: @turns[0], to: @turns[1] }
  [@first.stroke(), second.stroke(), third.stroke()]
}

// The plain model has the site that the press first took each atom from. With no warmth, every one
// of them goes back.
test "Undo puts back every atom that it can and moves no other, whatever hops during or since" (
  specimen: Specimen,
  earlier: Path,
  path: Path,
  warms_during: Bool,
  warms_since: Bool,
  lets_go: Bool,
) {
  set_time_limit(3m)
  var lab = Lab(1), origins = Map<Int, dish.Site>()
  lab.load(specimen)
  for stroke in earlier.strokes() { lab.work(earlier.first.tool, stroke) }
  lab.end_press()

  first = lab.seen()
  for stroke in path.strokes() {
    homes = lab.world.lattice.homes
    lab.work(path.first.tool, stroke)
    for atom, home in homes {
      if lab.world.lattice.homes[atom] != home { _ = origins.get_or_insert(atom, home) }
    }

    lab.step(if warms_during { 2400 } else { cold }, none, 5.0)
  }

  if origins.size == 0 { return }
  if lets_go { lab.end_press() }
  for _ in 0..3 {
    lab.step(if warms_since { 2400 } else { cold }, none, 5.0)
  }

  was = lab.seen()
  lab.undo()
  now = lab.seen()
  if not warms_during and not warms_since { expect now == first }
  var stranded = Set<dish.Site>()
  for atom, home in now.lattice.homes {
    origin = origins.get(atom) else was.lattice.homes[atom]
    is_chip = home != origin and was.bed.is_spare(atom, home)
    if home != origin {
      expect home == was.lattice.homes[atom] and now.lattice.has_atom(origin)
    }

    if is_chip { stranded.add(home) }
    expect now.bed.is_drawn[atom] == (first.bed.is_drawn[atom] and not is_chip)
  }

  expect dish.sites_where(site => now.bed.has(site))
    == dish.sites_where(site => first.bed.has(site) or stranded.has(site))
  lab.undo()
  expect lab.seen() == now and not lab.can_undo()
}

test "a new specimen, a run, Before and After leave nothing to undo, even during a press" {
  (deed, lets_go) = (each(Deed.choose(:slab), Deed.start, Deed.recall(0, false)), each(true, false))
  var lab = Lab(1)
  lab.start(quench)
  lab.stop()
  lab.make_punch()
  lab.drag(:carve, 20)
  if lets_go { lab.end_press() }
  expect lab.can_undo()
  match deed {
    :choose(specimen) => lab.load(specimen)
    :start => lab.start(quench)
    else => lab.bring_back(lab.latest().before)
  }

  expect not lab.can_undo()
  lab.stop()
  lab.end_press()
  left = copy lab
  lab.undo()
  expect lab == left and not lab.can_undo()
}
