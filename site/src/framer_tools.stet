// The framer's side panel.
import widgets/toasts
import ../../share/checks
import ../../share/lengths { Inches, inch, show_inches }
import ../../share/plan { Joist }
import ./framing
import ./framing { Origin }
import ./layout { Field }
import ./plan_draft { plan_draft }
import ./typed_position { position_of }

// `chosen_at` is the position of the joist that's being worked on.
pub view FramerTools(draft: plan_draft, edit chosen_at: Int?) {
  live joists = draft.plan.frame.joists

  fn add(at: Inches) {
    draft.change(framing.add(draft.plan, Joist { at: position_of(at) }))
    @chosen_at = at.length
  }

  fn support_hanging_joints() {
    draft.change(framing.support_hanging_joints(draft.plan))
    if not checks.hanging_joints(draft.plan).is_empty() {
      toasts.show(
        "Some joints are too close to a joist to add another. Move or double that one.",
        kind: :warning,
      )
    }
  }

  if not checks.hanging_joints(draft.plan).is_empty() {
    <button on.click={support_hanging_joints()}>"Add joists under hanging joints"</button>
  }
  <SpacingForm draft={draft}/>
  <section class="card stack">
    <h2>{@joists.size.with_noun("joist", "joists")}</h2>
    <div class="chips" role="group" aria-label="Joists">
      for joist in @joists key joist.at {
        <button
          class="small"
          aria-pressed={@chosen_at == Int(joist.at)}
          on.click={@chosen_at = joist.at}
        >
          {show_inches(joist.at)}
          if joist.is_doubled { " ×2" }
        </button>
      }
    </div>
    if @joists.first_where(joist => @chosen_at == Int(joist.at)) is some(joist) {
      <JoistForm draft={draft} joist={joist} on.move={@chosen_at = value}/>
    }
    <form
      class="field-and-button"
      data-never-store=""
      on.submit={
        add(form)
        form.reset()
      }
    >
      <Field label="New joist, in inches from the left" name="at" required autocomplete="off"/>
      <button>"Add"</button>
    </form>
  </section>
}

view SpacingForm(draft: plan_draft) {
  var spacing = 16
  var origin = Origin.left

  <form
    class="card"
    data-never-store=""
    on.submit={draft.change(framing.space_evenly(draft.plan, @spacing * inch, @origin))}
  >
    <div class="field-pair">
      <label>
        "On center"
        <select value={edit @spacing}>
          for inches in [12, 16, 24] { <option value={inches}>"{inches}\""</option> }
        </select>
      </label>
      <label>
        "Measured from"
        <select value={edit @origin}>
          for choice in Origin.all { <option value={choice.name}>{choice.label}</option> }
        </select>
      </label>
    </div>
    <button>"Space joists evenly"</button>
  </form>
}

view JoistForm(draft: plan_draft, joist: Joist, on.move: Int) {
  fn move(to: Inches) {
    draft.change(framing.swap(draft.plan, joist, Joist { ..joist, at: position_of(to) }))
    on.move(to.length)
  }

  <div class="stack chosen">
    // allow(unchecked-edit): this changes only the draft, whose save is checked.
    <form
      class="field-and-button"
      data-never-store=""
      on.submit={
        move(form)
        form.reset()
      }
    >
      <Field
        label="Position"
        name="to"
        key={joist.at}
        value={show_inches(joist.at)}
        required
        autocomplete="off"
      />
      <button>"Move"</button>
    </form>
    <div class="row">
      <label>
        <input
          type="checkbox"
          checked={joist.is_doubled}
          on.change={draft.change(framing.swap(draft.plan, joist, Joist {
            ..joist,
            is_doubled: checked,
          }))}
        />
        "Doubled"
      </label>
      <button class="ghost small end" on.click={draft.change(framing.remove(draft.plan, joist))}>
        "Remove joist"
      </button>
    </div>
  </div>
}
