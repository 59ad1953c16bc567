// Who has each part, and the builder's invitations.
import avatar { Avatar }
import browser
import calls
import locale
import router
import widgets/dialog
import widgets/toasts
import ../../share/parts { Part }
import ../../src/crew { Holder, Seat }
import ../../src/deck { Invitation }
import ../../src/decks { ShownDeck }

pub view PeopleTab(deck: ShownDeck) {
  <div class="stack">
    <ul class="seats">
      for seat in deck.seats { <SeatCard deck={deck} seat={seat}/> }
    </ul>
    <p class="muted">
      "{deck.builder_name} is the builder, who sets the deck's size and invites its people."
    </p>
  </div>
}

view SeatCard(deck: ShownDeck, seat: Seat) {
  <li class="card stack">
    <hgroup><h2>{seat.part.title}</h2><p>{seat.part.job}</p></hgroup>
    if seat.holder is some(holder) {
      <div class="row">
        <Avatar name={holder.name}/>
        <strong>{holder.name}</strong>
        if seat.may_remove {
          <RemoveButton id={deck.id} holder={holder}/>
        } else if deck.my_part == seat.part and deck.allowed.has(:leave) {
          <button class="ghost end" on.click={await leave(deck.id, seat.part)}>"Leave"</button>
        }
      </div>
    } else if seat.invitation is some(invitation) {
      <InvitationLink id={deck.id} invitation={invitation}/>
    } else if deck.allowed.has(:manage) {
      <button on.click={await Server.crew.invite(deck.id, seat.part)}>
        "Invite a {seat.part.name}"
      </button>
    } else {
      <p class="muted">"Nobody yet"</p>
    }
  </li>
}

fn what_goes_with(part: Part) -> Str {
  if part is :homeowner { "Any approval is canceled." } else { "The saved plan stays as it is." }
}

fn leave(id: Text, part: Part) {
  if await dialog.confirm(
    "Leave this deck?",
    detail: what_goes_with(part),
    accept: "Leave the deck",
    is_destructive: true,
  ) {
    await Server.crew.leave(id)
    router.push("/")
  }
}

view RemoveButton(id: Text, holder: Holder) {
  live decision = calls.deciding_on(holder)

  <button
    class="ghost end"
    aria-label="Remove {holder.name}"
    on.click={
      if await dialog.confirm(
        "Remove {holder.name} from this deck?",
        detail: what_goes_with(holder.part),
        accept: "Remove",
        is_destructive: true,
      ) {
        await Server.crew.remove(id, @decision.seen)
      }
    }
  >
    "Remove"
  </button>
}

view InvitationLink(id: Text, invitation: Invitation) {
  var origin = ""
  live link: Text = "{@origin}/join/{invitation.code}"

  task read_origin { @origin = window.origin }

  <input aria-label="Link for the {invitation.part.name}" value={@link} readonly/>
  <small class="muted">
    "Send this to your {invitation.part.name}. It works once, for whoever opens it by {locale.moment_date(invitation.expires)}."
  </small>
  <div class="row">
    <button
      on.click={
        if await Clipboard.write(@link) {
          toasts.show("The link is copied.", kind: :success)
        } else {
          toasts.show("Select the link to copy it yourself.", kind: :warning)
        }
      }
    >
      "Copy link"
    </button>
    <button class="ghost" on.click={await Server.crew.cancel_invitation(id, invitation.part)}>
      "Cancel invitation"
    </button>
  </div>
}
