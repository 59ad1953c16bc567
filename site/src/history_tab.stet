// Notes between a deck's people, among the record of who changed what.
import avatar { Avatar }
import widgets/relative_time { RelativeTime }
import ../../share/lengths { show }
import ../../src/history { Entry }
import ./money { dollars }

// It's hidden behind the other tabs, and not removed, so that it keeps a half-written note.
pub view HistoryTab(id: Text, is_shown: Bool) {
  var before: Text? = none

  <div class="stack history" hidden={not is_shown}>
    <form
      key={id}
      on.submit={
        await Server.history.add_note(id, form)
        form.reset()
        @before = none
      }
    >
      <label>
        "A note for everyone on this deck"
        <textarea
          name="text"
          rows="2"
          placeholder="Could we keep joints away from the back door?"
          required
        ></textarea>
      </label>
      <button class="primary">"Post note"</button>
    </form>
    if is_shown { <Entries id={id} before={edit @before}/> }
  </div>
}

view Entries(id: Text, edit before: Text?) {
  live page = Server.history.list(id, @before)

  if @page is some(page) {
    <ul class="list">
      for entry in page.entries { <EntryRow entry={entry}/> }
    </ul>
    <div class="row">
      if @before is not none { <button on.click={@before = none}>"Newest"</button> }
      if page.next is some(next) {
        <button class="end" on.click={@before = next}>"Older"</button>
      }
    </div>
  }
}

view EntryRow(entry: Entry) {
  <li>
    <Avatar name={entry.name}/>
    <div>
      <p class="summary"><strong>{entry.name}</strong>" {describe(entry)}"</p>
      if entry.what is :note(text) { <p class="note">{text}</p> }
      <small>"Revision {entry.revision} · "<RelativeTime at={entry.at} is_past={true}/></small>
    </div>
    if entry.ended_approval and entry.what is not :withdrew {
      <span class="badge warning">"Approval canceled"</span>
    } else if entry.what is :approved {
      <span class="badge success">"Approved"</span>
    }
  </li>
}

fn describe(entry: Entry) -> Text {
  match entry.what {
    :started => "started the deck"
    :resized(outline) => "resized the deck to {show(outline.width)} × {show(outline.depth)}"
    :joined(part) => "joined as the {part.name}"
    :left(part) => "left, and is no longer the {part.name}"
    :removed(part) => "removed the {part.name}"
    :saved_joists(count) => "saved the frame, with {count.with_noun("joist", "joists")}"
    :saved_boards(count) => "saved the boards, with {count.with_noun("joint", "joints")}"
    :saved_prices => "saved the price list"
    :saved_copied_prices(source) => "saved the price list, starting from {source.name}"
    :approved => match entry.approved_total {
      some(total) => "approved the plan at {dollars(total)}"
      none => "approved the plan, covering no price"
    }
    :withdrew => "took back the approval"
    :note(_) => "wrote"
  }
}
