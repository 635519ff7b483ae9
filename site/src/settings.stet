// The knobs beside the dish.
import ./heat
import ./hop { Kelvin }

// `ticks` is how long a step lasts.
pub table Pace | title: Str | ticks: F64 {
  paused       | "Pause"    | 0.0
  single_hops  | "Hops"     | 0.15
  slow         | "Slow"     | 12.0
  fast         | "Fast"     | 250.0
}

pub var flame: Kelvin = 800
pub var oven: Kelvin = heat.cold
pub var size_percent = 100
pub var pace = Pace.fast
pub var shows_bonds = false
pub var flame_roams = true

// The pace to go back to after a pause.
var running_pace = Pace.fast

fn set_pace(choice: Pace) {
  @pace = choice
  if choice != :paused { @running_pace = choice }
}

pub fn toggle_pause() {
  set_pace(if @pace == :paused { @running_pace } else { :paused })
}

pub fn toggle_bonds() { @shows_bonds = not @shows_bonds }

pub fn stop_roaming() { @flame_roams = false }

pub fn turn_oven_off() { @oven = heat.cold }

pub view Settings(is_locked: Bool) {
  <section aria-label="Settings">
    <label class="slider">
      "Flame" <output>"{@flame.with_commas()} K"</output>
      <input
        type="range"
        aria-label="Flame"
        min="300"
        max={hop.hottest}
        step="20"
        disabled={is_locked}
        value={edit @flame}
      />
    </label>
    <label class="slider">
      "Oven" <output>"{@oven.with_commas()} K"</output>
      <input
        type="range"
        aria-label="Oven"
        min={heat.cold}
        max={hop.hottest}
        step="20"
        disabled={is_locked}
        value={edit @oven}
      />
    </label>
    <label class="slider">
      "Tool size" <output>"{@size_percent}%"</output>
      <input
        type="range"
        aria-label="Tool size"
        min="50"
        max="200"
        step="10"
        disabled={is_locked}
        value={edit @size_percent}
      />
    </label>
    <div class="choices" role="group" aria-label="Pace">
      for choice in Pace.all {
        <button class="ghost small" aria-pressed={choice == @pace} on.click={set_pace(choice)}>
          {choice.title}
        </button>
      }
    </div>
    <div class="switches">
      <label>
        <input type="checkbox" role="switch" disabled={is_locked} checked={edit @flame_roams}/>
        "Let the flame roam"
      </label>
      <label><input type="checkbox" role="switch" checked={edit @shows_bonds}/>"Show bonds"</label>
    </div>
  </section>
}
