part of lab

// The page never calls this. It's here for its claim, that any press and then Undo leave the
// crystal as it was, if no atom hops. One that changed nothing isn't let go, since that leaves the
// one before it to undo.
fn Lab.press_then_undo(self, tool: Tool, strokes: [Stroke], lets_go: Bool) -> Lab {
  require @run() is none and @press is none and tool != :warm
  claim result.world.has(@world.crystal())

  var lab = copy self
  lab.begin_press(tool)
  for stroke in strokes {
    invariant lab.press is some(press)
      and identical(press.first_bed, @world.bed)
      and every atom, home in @world.lattice.homes { press.goal(lab.world.lattice, atom) == home }

    lab.apply(tool, stroke)
  }

  prove lab.press is some(press) and press.is_unobstructed(lab.world.lattice)
  is_unchanged = lab.world.lattice.homes == @world.lattice.homes
    and @world.bed.looks_like(lab.world.bed, lab.world.lattice)
  if lets_go and not is_unchanged {
    spec made = lab.press
    lab.end_press()
    prove identical(lab.last_press, made)
  }

  lab.undo()
  prove lab.world.lattice.homes == @world.lattice.homes
  prove lab.world.lattice.occupants == @world.lattice.occupants
  lab
}
