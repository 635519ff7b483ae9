// The tools' work on the world, with the record of each press that lets Undo take it back.
part of lab

spec fn Lab.has_no_press(self) -> Bool { @press is none and @last_press is none }

// Starts Undo's record of a press, unless it has one. Warming isn't undone, so it needs none.
pub fn Lab.begin_press(edit self, tool: Tool) {
  claim identical(self, Lab { ..old self, press: @press })
  claim if @run() is none and old @press is none and tool != :warm {
    @press is some(press) and identical(press, Press(@world.bed))
  } else {
    identical(@press, old @press)
  }

  if @run() is none and @press is none and tool != :warm { @press = Press(@world.bed) }
}

pub fn Lab.apply(edit self, tool: Tool, stroke: Stroke) {
  require @run() is not none or tool == :warm or @press is not none
  claim if old @run() is not none { identical(self, old self) }
  claim identical(@results, old @results) and identical(@last_press, old @last_press)

  // The press notes each atom that a stroke moves, the first time, and no other.
  claim if old @press is some(earlier) {
    @press is some(press)
      and identical(press.first_bed, earlier.first_bed)
      and every atom, home in old @world.lattice.homes {
        is_new = earlier.origins[atom] is none and @world.lattice.homes[atom] != home
        press.origins[atom] == if is_new { some(home) } else { earlier.origins[atom] }
      }
  } else {
    @press is none
  }

  if @run() is not none { return }
  homes = @world.lattice.homes
  @world.apply(tool, stroke)
  if edit @press is some(press) { press.add_stroke(homes, @world.lattice) }
}

// Only a press that changed nothing leaves the earlier one to undo.
pub fn Lab.end_press(edit self) {
  claim identical(self, Lab { ..old self, press: none, last_press: @last_press })
  claim match old @press {
    none => identical(@last_press, old @last_press)
    some(ended) if ended.has_changed(@world.lattice, @world.bed) =>
      identical(@last_press, old @press)
    some(ended) => if old @last_press is some(earlier) {
      @last_press is some(last) and last.has_kept_drawn(earlier, ended.first_bed, @world.bed)
    } else {
      @last_press is none
    }
  }

  ended = @press.take() else return
  if ended.has_changed(@world.lattice, @world.bed) {
    @last_press = ended
  } else if edit @last_press is some(last) {
    last.keep_drawn(ended.first_bed, @world.bed)
  }
}

pub fn Lab.can_undo(self) -> Bool {
  claim if @last_press is some(last) {
    every origin in last.origins {
      if origin is some(site) and @world.lattice.is_vacant(site) { result }
    }
  }

  @press is not none
    or (@last_press is some(last) and last.can_take_back(@world.lattice, @world.bed))
}

// Takes back the press that's under way, or else the last one.
pub fn Lab.undo(edit self) {
  spec was = old @world
  spec latest = if old @press is not none { old @press } else { old @last_press }
  claim identical(@results, old @results) and @run() == old @run()
  claim identical(@world.heat, was.heat) and identical(@world.history, was.history)
  claim if old @can_undo() and latest is some(undone) {
    undone.has_sent_back(was.lattice, @world.lattice)
      and undone.has_reset(was.bed, @world.bed, @world.lattice)
  } else {
    identical(self, old self)
  }

  // The step is used up, unless the press was under way and had changed nothing.
  claim if old @press is some(undone) and not undone.has_changed(was.lattice, was.bed) {
    @press is none and identical(@last_press, old @last_press)
  } else if old @can_undo() {
    @has_no_press()
  }

  if not @can_undo() { return }
  undone = @press.take() else @last_press.take() else return
  if undone.has_changed(@world.lattice, @world.bed) { @last_press = none }
  @world.take_back(undone)
}

fn Lab.forget_presses(edit self) { (@press, @last_press) = (none, none) }
