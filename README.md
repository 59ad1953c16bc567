# Boards over Joists

A shared plan for a rectangular deck. The framer places the joists, the finisher lays out the boards, and the homeowner approves the pattern and its total once every joint lands on something. The app draws both layers, marks joints that hang in the air or line up, and lists what to cut and what to buy. With the builder's price list it prices that order and seeks the cheapest way to cut it, and the Thrifty pattern seeks the cheapest joints. A builder can copy the prices from another of their decks. NOTES.md has the rules, and any open questions.

    stet run --watch    # serves it at http://127.0.0.1:8081, and prints the mail that it would send
    stet test           # needs Node 22.15 or later, and Chromium for the tests of the pointer and the layout
    stet prove

Create an account, start a deck, and send the links on its People tab to the others. Each part needs its own account, so to try it alone, use private windows. An invitation belongs to whoever has its link. The app tells accounts apart, and can't tell if one person has two.

## On a touch screen
A finger moves a joist only if a tap has chosen that joist, and it's then dragged sideways. A joint needs no tap, since that would take it out, and is just dragged sideways. A swipe up or down never moves a joist or a joint. Once zoomed in, a swipe that isn't a drag pans, wherever it starts. A pinch zooms wherever it lands on the drawing. A tap does what a click does.

## Daily limits
In one day, from midnight to midnight UTC, an account may, over all decks together:
- start 50 decks;
- post 200 notes;
- make 2,000 other changes: saving a layer or a price list, resizing, approving and accepting an invitation.

The three are counted apart, and the counts last through a restart. One more is refused and changes nothing, with a message that names the limit and says when it starts again. The draft, note or form stays on the screen, to be sent later.

Only what took effect counts, and only once. A repeat after a lost reply and a layer or a price list saved unchanged cost nothing, and succeed even at the limit. Deleting a deck gives nothing back. Reading, renaming, inviting, canceling an invitation, taking back an approval, leaving, removing someone and deleting a deck are never counted, and these limits never refuse them.

Apart from these limits, the store refuses an account's writes of any kind after 100,000 in a day. It keeps their replies for that long, which can take about 70 MB. That cap covers Take back and Remove too.

**Someone with many accounts can still fill a site that anyone may join.** To close joining, set `anyone_may_join` to false in share/joining.stet, and release again. Staff then invite each new person at /people, where they can also disable accounts that have already joined.

## Known limits
- **The cutting plan is nearly always the cheapest, but not always.** Finding the very cheapest can take too long, so the search is bounded. It found it for 992 of 1,000 sample orders of up to 64 pieces. Seven of the others cost up to 2% more, and one 11%. So a lower price, or more boards on hand, can, rarely, raise the total. If that's above the approved amount it cancels the approval, and the builder is asked first, as for any higher total.
- **An account's calls aren't limited by the minute.** To check an approval, the server works out the total, which on the largest deck takes about 40 ms while other saves wait. A call that's refused isn't counted, so a script that repeats one could slow everyone's saves.
- **A printed plan can have its name and revision on one sheet, and the drawing on the next.** That happens to a 20' × 12' deck on upright Letter paper, for one. Keep the sheets together.
- **An invitation ends partway through the day that it's said to work by.** It lasts 14 days from the moment it was made, and the People tab gives only the date. The builder can make another.

## What's proved
These proofs are about what the server saves and sends, and how figures are worked out. What the screens show, ask and send is only tested. The proofs of privacy cover what a reply says, and not how long it takes.

**For every change that the server saves,** even by code that's added later (src/state.stet):
- Only the framer changes the joists, and only the finisher changes the boards. Only the builder changes the price list, and that makes no new revision.
- A saved plan has nothing off the deck, no joist that overlaps another or a rim, and no piece under 6".
- Any change to the plan gives it a new revision number. That, or a change of homeowner, cancels the approval. So does a price list that puts the total above an approved amount, or leaves no total. Otherwise only the homeowner gives it or takes it back.
- Approvals are numbered, so an Approve that arrives late can't bring back one that has ended.
- An approval is for the deck's total at that moment, or for no price if there's none, and its amount never changes. One that covers a price never stands while the total is higher or missing.
- An approved plan has joists, each of its joints sits on one, and no piece in any row is longer than the longest board available.
- Only the builder renames, resizes or deletes a deck, or invites people. Anyone else gets a part only while an invitation for it is open and the builder's account isn't disabled, and uses that invitation up. Only the builder ends an open invitation in any other way. A part is ended only by whoever has it, or by the builder.
- Nobody changes a deck's history while the deck exists. Only its own people add to it, each under their own account. Two accounts can have the same name.
- Each change to a deck's plan, price list, approval or people adds a line to its history. A line has the right time, revision and kind of change, and the right details: the new size, how many joists or joints, the amount approved, or which part was joined, left or taken away.
- A line that says where prices were copied from names another of its writer's own decks, by the name that it had then. That doesn't prove that any price came from there, since the server takes the page's word for it.
- Any record of who was on a deleted deck is true to the moment it was deleted, and never changes.
- Each deck, note and other change that the daily limits cover is counted once, for the account that made it and on that day, and nothing else is. A count never goes down, or past its limit.

**Of the requests that the server takes today** (src/promises.stet, src/privacy.stet). A new one would need claims of its own.
- A deck's plan is sent with its own revision number, and Approve only approves the revision and the total that it's given. It's accepted just when it comes from the homeowner, matches the latest plan, price list, total and approval, and is for a plan that's ready. A new approval also has to be within their daily limit.
- Whatever their counts for the day, a homeowner who is up to date can take their approval back, a builder who is up to date can remove someone, and anyone but the builder can leave. An approval that's taken back is gone. A Remove that's accepted empties the part that it names, and takes off nobody but the person who was shown. That an accepted Leave takes the person off is only tested.
- A layer's save is accepted just when it comes from that layer's owner, began from what's saved, and either changes nothing, or fits the deck and is within their daily limit. It saves what was sent.
- A price list is accepted just when it comes from the builder, began from what's saved, and either changes nothing, or is within their daily limit and cancels no approval but the one whose number comes with it. It saves what was sent. That the page sends a number only after the builder's yes, and for the approval that it asked about, is only tested.
- A copied list is saved on the same terms, and saving it changes no other deck. That its line in the history names the deck that was copied is only tested.
- A builder is offered only their own other decks to copy from. That they're offered all of those, newest first, is only tested.
- A new deck of a proper size, or a note from someone on its deck, is refused only at that day's limit.
- Accepting takes the code of an open invitation to that deck, and gives the part that it was for.
- Whoever opens or accepts a disabled builder's link is told just what a made-up link would tell them. That opening a link looks at the latest accounts is only tested.
- A stranger who asks for a deck, with its prices, or its history, or who sends it a price list, is told just what they would be if it didn't exist. Opening a deck tells nobody but its builder anything of its invitations.
- The list of decks has only ones that its reader is on, each with its own name, plan and approval. That it has all of those is only tested.

**Of the functions that work things out** (share/, src/access.stet, and site/src/'s thrifty.stet and price_form.stet). Finding a length's price and count on hand in the price list, which the order and the total rest on, is only tested.
- The rows cover the deck's depth, to within an inch and a gap, and only the last is ripped. Each row's pieces run end to end, meet just at its joints, and add up exactly to the deck's width.
- The cut list has every row's pieces once and no others, so each of its rows adds up to the width too. Each piece is on a board that's available and is long enough for its pieces and saw cuts, and each board is under a diagram of its own cuts. A piece is left out only if no board is that long, which never happens in a plan that can be approved.
- The boards bought and on hand are enough for the cutting plan. Each line of boards is those cut, plus spares, less those on hand, and the spares are the right number, in the longest length cut.
- The count of joists has every one and both rims, and a joist's parts are the fewest and shortest that reach, in even feet from 8' to 24'. That the order buys and prices just those, has the right screws, and lists nothing twice is only tested.
- There's a total just when the plan is ready and nothing that needs a price lacks one. It's exactly its lines plus tax, rounded half up. It's never more than it would be with the plain cutting plan, which ignores prices. That plan is used when there's no total.
- Against the cheaper of Alternating and Stepped, Thrifty never costs more, has more lined-up joints or more pieces under 30", or adds more than one joint to a row. That's checked on every call, and that pattern is kept if no layout passes. The check's own counting and costing are only tested.
- The marks are exactly the joints that hang, the joints that line up with the next row's at one place or on one joist, the pieces that are too long, and the spans over 24".
- Copying a list into the draft leaves every count on hand as it was typed. That it brings all the prices, and that Save sends what the draft has, are only tested.
- "Starting from Alder Street" is shown just to the builder and the people on Alder Street, or those who were on it when it was deleted. Anyone else gets the usual line. That the history applies this rule to every line, and that deleting a deck records who was on it, are only tested.
- A deck opens only for someone who is on it, or for an open invitation's code while the builder's account is enabled. Only src/access.stet and the server's own rules can look inside a saved deck or its history. Other server code can still see who is on which deck, who was on a deleted one, and which decks were copied from, though not an invitation's code.

The proofs take Stet's store and sign-in on trust, and say nothing of a call that panics, or that the store itself refuses.

## What's checked as it runs
- On every change: that nobody has two parts on a deck, and that only staff set someone else's name.
- When a release starts on decks that another saved: that each plan is possible, that each approved one is ready, and that no approved total is exceeded or missing.

## What's only tested
- That the other proper requests are accepted and do what they should. src/model.tests compares the server with a plain model, through crashes, as five people take generated steps.
- That no other reply, or a list's cursor, tells a stranger anything, and that a disabled account can do nothing.
- That an invitation lasts 14 days, that it works again once its builder is enabled, and that a deck's history is deleted with it.
- That the page and the server work out the same total, and that the largest deck can be priced, approved and copied from (test/largest.mjs).
- That the daily counts last through a restart, that a repeat after a lost reply is free, and which message a refusal has.
- That the daily limits don't refuse reading, renaming, inviting, canceling or deleting, or a resize or an acceptance that's within them.
- That Take back and Remove still work when the server is short of memory (test/full_server.mjs).
- The patterns, against a plain model on uneven and doubled joists and mixed boards. The other drafting tools have examples, and even spacing has generated decks too.
- Reading and writing lengths and prices, the lines for joists and screws, and the cut list's four figures.
- How cheap a cutting plan or a Thrifty layout is, which isn't always the least possible. The cutting plan is compared with trying every way, for five pieces. That Thrifty doesn't depend on chance is tested too. Its speed was only measured by hand: about a second in Chromium, on a 60' × 60' deck with nine lengths.
- That a crowded deck's lined-up joints are found quickly.
- Everything on the screens. src/scenes/ opens them for several people at once, with lost replies and outages. That includes that a typed price goes to its own board, that looking around the drawing changes no draft, what the Cut list says was approved, and that its lengths are shown whole. Fingers and paper are tested in Chromium's imitation of them, and not on a real phone or printer.

The app checks a layout, and not a structure. It knows nothing of loads, beams or building codes.

## Where things are
- share/ has the plan's geometry, checks and order, which the server and the page both use. For the order, start with quotes.stet.
- src/ is the server. Start with deck.stet, deck_rules.stet, history_rules.stet and access.stet.
- site/src/ is the page. Start with deck_screen.stet and plan_draft.stet.

The page uses Stet's look, data tables, zoomable frame, undo, dialogs, tabs, toasts, tooltips and shortcuts. It leaves out menus and the combobox, since every choice fits a button, a plain select or a dialog. The decks to copy from are in a dialog, so that nothing can be typed or saved while their prices are on the way. It also leaves out the data table's grid, since a refused price has to stay as it was typed while others are edited.

Anyone can join, with a code that's mailed to them, unless share/joining.stet says otherwise. Admins give roles, and can demote or disable each other. Staff can invite and disable members. Neither can see a deck that they aren't on.

## Putting it online
For a hosting service, run `stet release --verify --target x86_64-linux-gnu` and then `stet deploy docker`, which adds a Dockerfile and out/backup. Ship everything in out/, and give it these settings. `stet doc DEPLOY BACKUPS` has the rest.
- HOST=0.0.0.0 serves other machines, and PORT is 8080 by default. HOSTS lists the names that people call it by, separated by commas, such as notes.example.com or a router's nas.lan or nas.fritz.box. The server refuses any other, apart from an address or a local name such as localhost.
- STET_BEHIND_PROXY=https says that a proxy in front of it handles TLS. With no proxy, as on a local network, set it to `none`. Passwords and cookies then travel unencrypted.
- DATA is the folder that it saves in, which has to be on a disk that lasts. After the first start, set DATA_THERE=1, so that it won't start empty if that disk is missing. Back it up with `out/backup --from FOLDER --to NEW_FOLDER`, and never with cp.
- ADMIN_EMAIL and ADMIN_PASSWORD add an admin. Use an address that's yours, since its mail can reset the password. If no admin can sign in, a new address adds another.
- SMTP is the mail relay's HOST:PORT, and SMTP_LOGIN is user:password@HOST if it needs a login. MAIL_FROM is the sender's address, and SITE_URL is where a mail's links lead.
