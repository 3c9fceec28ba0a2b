// Many changes that a translator reads, and then saves with one press or cancels. An upload's
// review is such a proposal, and so is a list of replacements.
import router
import ./reading_time { reading_time }

// It doesn't follow other people's changes, so that a press saves just what was read. If that has
// gone stale, the save is refused, and a fresh proposal takes this one's place.
pub data Proposal<T> { contents: T, refusals: Int = 0 }

pub fn Proposal.after_refusal<T>(self, take contents: T) -> Proposal<T> {
  Proposal { contents, refusals: @refusals + 1 }
}

pub fn Proposal.follows_refusal<T>(self) -> Bool { @refusals > 0 }

// Between `summary` and the children go Cancel and a button such as "Save 3 translations".
pub view ProposalView<T: Copy + Owned>(
  proposal: Proposal<T>,
  verb: Str,
  ready: Int,
  is_saving: Bool,
  summary: view(),
  children: view(),
  on.save,
  on.cancel,
) {
  // Each refusal changes this key, which remakes all that's inside. Only that holds the button
  // again for each fresh proposal. It also focuses the summary again, and resets the tables.
  <Remade key={proposal.refusals}>
    summary()
    <Buttons
      verb={verb}
      ready={ready}
      needs_reading={proposal.follows_refusal()}
      is_saving={is_saving}
      on.save={on.save()}
      on.cancel={on.cancel()}
    />
    children()
  </Remade>
}

view Remade(children: view()) { children() }

view Buttons(verb: Str, ready: Int, needs_reading: Bool, is_saving: Bool, on.save, on.cancel) {
  live hold = reading_time()

  <div class="row">
    if ready > 0 {
      <button
        class="primary"
        disabled={needs_reading and @hold.is_running}
        aria-busy={if is_saving { true }}
        on.click={on.save()}
      >
        "{verb} {translations(ready)}"
      </button>
    }
    <button disabled={is_saving} on.click={on.cancel()}>"Cancel"</button>
  </div>
}

// Leaves /translate/TAG/SCREEN, unless the translator has gone elsewhere during a save.
pub fn back_to_workbench(tag: Str, screen: Str) {
  if router.segments().last() == screen { router.replace("/translate/{tag}") }
}

pub fn translations(count: Int) -> Text { count.with_noun("translation", "translations") }
