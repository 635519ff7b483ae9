// The sheet that explains the rule, with the odds that it gives at the flame's temperature.
import icons { Icon }
import widgets/dialog
import widgets/shortcuts
import ./commands
import ./hop
import ./lattice { BondsLost }
import ./settings

pub view Help() {
  var is_open = false

  <button class="ghost help-button" on.click={@is_open = true}>
    <Icon name={icons.book_open}/>"How it works"
  </button>
  if @is_open {
    <dialog.Dialog class="help" aria-label="How it works" on.close={@is_open = false}>
      <header>
        <h2>"How it works"</h2>
        <button class="ghost small" on.click={@is_open = false}>"Close"</button>
      </header>
      <p>
        "Every atom keeps trying to hop into one of the six sites round it. If that site is empty, "
        "the chance depends on two things alone: how warm it is there, and how many bonds the atom would lose."
      </p>
      <h3>"The chance of a hop at {settings.flame.with_commas()} K"</h3>
      <dl class="odds">
        for lost in 0..=3 {
          <div>
            <dt>
              if lost == 0 { "Loses none" } else { "Loses {lost}" }
            </dt>
            <dd>{odds(lost)}</dd>
          </div>
        }
      </dl>
      <p>
        "So atoms leave bumps and corners, and stay in nooks. Nothing else rounds off a scratch or "
        "breaks a wire. Flat faces grow best near 550\u{a0}K, edges get rough by 1,000\u{a0}K, and above about "
        "2,100\u{a0}K the crystal boils away."
      </p>
      <p>
        "The tinted floor under a thin, sandy line is the bed, where chips land and Build finds its spare atoms."
      </p>
      <p>
        "Undo takes back the latest press of any tool but Warm, and keeps the healing since. An atom whose "
        "old site has been filled stays where it is."
      </p>
      <h3>"The figures"</h3>
      <p>
        "Bonds counts pairs of touching atoms. Holes counts the gaps that are sealed off from the rim, large "
        "or small. Pieces counts groups of touching atoms, including lone atoms and those in the bed."
      </p>
      <h3>"A fair experiment"</h3>
      <p>
        "A tick is the time in which each atom tries one hop, on average. Seconds can't be compared, since "
        "time slows when the dish is hot, but ticks can, at any pace. A run holds the whole dish at the "
        "recipe's temperature for so many ticks, and then cools it steadily to 20\u{a0}K. Until it ends, the "
        "tools, the flame and the oven are locked, so that only the recipe acts on the crystal."
      </p>
      <p>
        "Carve a crystal, choose Quench, and press Run. Press its row's Before to get the same crystal back, "
        "and run Slow cool. Then flip between the two Afters. Which left more bonds, and fewer holes and pieces?"
      </p>
      <h3>"Keys"</h3>
      <shortcuts.Sheet commands={commands.all}/>
      <p>
        "Tab to the dish to use it by keyboard. The arrows move the ring, Space works the tool, and Shift with an arrow moves the view."
      </p>
      <p>"Scroll or pinch to zoom. Drag with the right button or two fingers to move about."</p>
    </dialog.Dialog>
  }
}

fn odds(lost: BondsLost) -> Text {
  chance = hop.chance(settings.flame, lost)
  if chance == 0 { return "never" }
  one_in = F64(hop.certain) / F64(chance)
  if one_in < 10.0 {
    "1 in {one_in.to_fixed(1)}"
  } else {
    "1 in {one_in.round().to_int_clamped().with_commas()}"
  }
}
