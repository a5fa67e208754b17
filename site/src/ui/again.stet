// The buttons that lead on from an ending, and the link that leads back to its evening.
import browser
import ../game
import ../rules/grudges { Occasion }
import ../saved
import ./copying { Copier }
import ./grudge_list { GrudgesButton }
import ./guards

pub view Again(occasion: Occasion) {
  var notice = ""

  fn copy_link() {
    link = link_to(occasion)
    @notice = if (await Copier.copy_text(link)) == :copied {
      "Copied. Whoever opens it gets this same {if occasion is :grudge(_) { "grudge" } else { "evening" }}."
    } else {
      "This browser wouldn't copy it. The link is {link}"
    }
  }

  <div class="again">
    if occasion is :grudge(grudge) {
      match saved.seals.next_unsealed(grudge) {
        some(next) => <button
          class="primary"
          class.dimmed={guards.dims_ways_out}
          disabled={guards.disables_buttons}
          on.click={game.choose(:grudge(next))}
        >
          "Next grudge"
        </button>
        none => <p id="settled">"Congratulations, Your Majesty! All seven grudges are settled."</p>
      }
    }
    <button
      class.primary={occasion is :ordinary(_)}
      class.dimmed={guards.dims_ways_out}
      disabled={guards.disables_buttons}
      on.click={game.begin_another()}
    >
      "Another evening"
    </button>
    <button
      class.dimmed={guards.dims_ways_out}
      disabled={guards.disables_buttons}
      on.click={game.begin(occasion)}
    >
      "Replay this one"
    </button>
    <button disabled={guards.disables_buttons} on.click={await copy_link()}>
      "Copy a link to it"
    </button>
    <GrudgesButton class.dimmed={guards.dims_ways_out} disabled={guards.disables_buttons}/>
    <p id="copied" role="status">
      if not @notice.is_empty() { {@notice} }
    </p>
  </div>
}

fn link_to(occasion: Occasion) -> Text {
  query = match occasion {
    :ordinary(number) => "evening={number}"
    :grudge(grudge) => "grudge={grudge.number()}"
  }

  "{window.location.origin}{window.location.pathname}?{query}"
}
