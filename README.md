# Boards over Joists

This is a web app for planning and pricing a rectangular deck. Wherever two deck boards meet end to end, that joint has to land on a joist, which is one of the beams underneath. The joists and the boards are planned by different people, so the app draws both and marks each joint that hangs in the air or lines up with the next row's. It then works out what to cut, what to buy and what that costs.

Four people share a deck, and each has their own account.
- **The builder** runs the job. They start the deck, set its size, invite the other three and keep the price list. They may also take one of the other parts.
- **The framer** places the joists.
- **The finisher** chooses the boards and lays out their joints, by hand or in a pattern. The Thrifty pattern seeks the cheapest joints.
- **The homeowner** approves the plan and its total, once every joint lands on a joist.

NOTES.md has the rules in detail, and any open questions.

## Your first deck
This example plans a deck called Porch, with you as all four people in one browser. Start the server from this folder:

    stet run --watch

When it prints `Open http://127.0.0.1:8081`, open that address. It saves its data in data/.

1. **Join as Bea.** Press Create an account. Enter `bea@example.com`, the name `Bea` and the password `a-password`, and press Join. The server sends no mail here, and prints it in its terminal instead:

       mail: not sent, to "bea@example.com": "Your code to join"
       mail:   v6ey-95ia-rifv

   Your code will differ. Enter it, and press Join again.
2. **Start the deck.** Press Start a deck. Enter the name `Porch`, a width of `12` and a depth of `8`, and press Start. Bea is now its builder.
3. **Invite the others.** On the People tab, press Invite a framer, Invite a finisher and Invite a homeowner. Copy the three links somewhere.
4. **Enter the prices.** On the Prices tab, give 12' boards a price of `18.50`, with `4` on hand. Enter `1.25` for joists, `32.99` for a box of screws, `10` for spares and `8.25` for tax. Press Save prices.
5. **Place the joists as Fred.** Sign out, open the framer's link, and create an account for `Fred` as in step 1, with his own address. Press Join as the framer, then Space joists evenly, and then Save. That makes 8 joists, 16" apart.
6. **Choose the boards as Fin.** Sign out, and join as `Fin` by the finisher's link. Under Lengths available, press 8' and 16' to turn them off, so that only 12' is left. Press Save. One board crosses this deck, so it needs no joints. On a wider one, you would press a pattern or click the drawing.
7. **Approve it as Hana.** Sign out, and join as `Hana` by the homeowner's link. The Plan tab says "Total, with tax: $444.36". Press Approve this plan.
8. **Read the cut list.** The Cut list tab has each row's pieces, how to cut each board, and this order, under which it says "Hana approved $444.36."

| Item | Length | How many | Each | Amount |
|-|-|-|-|-|
| Deck boards: 17 cut, 2 spares, 4 on hand | 12' | 15 | $18.50 | $277.50 |
| Joists, with both rims | 8' | 10 | $10.00 | $100.00 |
| Screws, in boxes of 350: 340 needed | | 1 | $32.99 | $32.99 |
| Tax at 8.25% of $410.49 | | | | $33.87 |
| **Total** | | | | **$444.36** |

On her next deck, Bea can press "Copy prices from…" in place of typing them again.

## On a touch screen
A finger moves a joist only if a tap has chosen that joist, and it's then dragged sideways. A joint needs no tap, since that would take it out, and is just dragged sideways. A swipe up or down never moves a joist or a joint. Once zoomed in, a swipe that isn't a drag pans, wherever it starts. A pinch zooms wherever it lands on the drawing. A tap does what a click does.

## Daily limits
In one day, from midnight to midnight UTC, an account may, over all decks together:
- start 50 decks;
- post 200 notes;
- make 2,000 other changes: saving a layer or a price list, resizing, approving and accepting an invitation.

The three are counted apart, and the counts last through a restart. One more is refused and changes nothing, with a message that names the limit and says when it starts again. The draft, note or form stays on the screen, to be sent later.

Only what took effect counts, and only once. A repeat after a lost reply and a layer or a price list saved unchanged cost nothing, and succeed even at the limit. Deleting a deck gives nothing back. Reading, renaming, inviting, canceling an invitation, taking back an approval, leaving, removing someone and deleting a deck are never counted, and these limits never refuse them.

Apart from these limits, the store refuses an account's writes of any kind after 100,000 in a day. It keeps their replies for that long, which can take about 70 MB. That cap covers Take back and Remove too.

**Someone with many accounts can still fill a site that anyone may join.** To close joining, set `anyone_may_join` to false in share/joining.stet, and release again. Staff then invite each new person at /people, where they can also disable accounts that have already joined.

## Known limits
- **The app checks a layout, and not a structure.** It knows nothing of loads, beams or building codes.
- **An invitation belongs to whoever has its link.** The app can't tell if one person has two accounts, and two accounts can have the same name. So a builder can take a second part, or approve, from a second account.
- **The cutting plan is nearly always the cheapest, but not always.** Finding the very cheapest can take too long, so the search is bounded. It found it for 992 of 1,000 sample orders of up to 64 pieces. Seven of the others cost up to 2% more, and one 11%. So a lower price, or more boards on hand, can, rarely, raise the total. If that's above the approved amount it cancels the approval, and the builder is asked first, as for any higher total.
- **An account's calls aren't limited by the minute.** To check an approval, the server works out the total, which on the largest deck takes about 40 ms while other saves wait. A call that's refused isn't counted, so a script that repeats one could slow everyone's saves.
- **A printed plan can have its name and revision on one sheet, and the drawing on the next.** That happens to a 20' × 12' deck on upright Letter paper, for one. Keep the sheets together.
- **An invitation ends partway through the day that it's said to work by.** It lasts 14 days from the moment it was made, and the People tab gives only the date. The builder can make another.
- **A half-typed joint can go to another row.** If a resize takes away the row that the finisher has chosen, the joint that they're typing goes to the last row of their draft. Undo takes it out again.

## What's proved
`stet prove` proves these for every input. The proofs take Stet's store and sign-in on trust, and say nothing of a call that panics, or that the store itself refuses. Those about privacy cover what a reply says, and not how long it takes.

**These hold for every change that the server saves,** even by code that's added later (src/state.stet).
- Only the framer changes the joists, and only the finisher changes the boards. Only the builder changes the price list, renames, resizes or deletes the deck, or invites people.
- A saved plan has nothing off the deck, no joists that overlap, and no piece under 6". Each change to it is a new revision.
- An approved plan has joists, each of its joints sits on one, and no piece is longer than the longest board available.
- An approval is for the total at that moment, or for no price if there's none, and its amount never changes.
- A change to the plan or of the homeowner cancels the approval. If it covers a price, so does a price list that puts the total above that, or leaves no total. Otherwise only the homeowner gives it or takes it back.
- Anyone but the builder gets a part only by using up an open invitation, while the builder's account is enabled. Only they or the builder can end that part.
- Each change to the plan, prices, approval or people adds a true line to the history. Only the deck's people add lines, each under their own account, and nobody changes one while the deck exists.
- A line that says where prices were copied from names another of its writer's own decks, as it was called then. The server takes the page's word that any price came from there.
- Whatever the daily limits cover is counted once, for the right account and day, and never past its limit.

**These hold for the requests that the server takes today** (src/promises.stet and src/privacy.stet).
- Approve only approves the revision and the total that it's given, and a late one can't bring back an approval that has ended. It's accepted from a homeowner who is up to date and within their daily limit, if the plan is ready.
- A layer or a price list is saved as it was sent, and only if it began from what's saved. Its owner's save is otherwise refused only at the daily limit, if a layer doesn't fit, or if a list would cancel an approval whose number didn't come with it. Saving a copied list changes no other deck.
- The daily limits never refuse Take back, Remove or Leave. Remove takes off nobody but the person who was shown.
- A stranger who asks for a deck or its history, or sends it a price list, is told just what they would be if it didn't exist. Opening a deck shows its invitations only to its builder.
- Someone's list has only decks that they're on, and a builder is offered only their own other decks to copy from.

**These hold for the functions that work things out.** Those about the order start from whatever price and count on hand were looked up for each length.
- The rows cover the deck's depth, to within an inch and a gap. Each row's pieces meet just at its joints, and add up exactly to the deck's width.
- The marks are exactly the joints that hang, the joints that line up with the next row's at one place or on one joist, the pieces that are too long, and the spans over 24".
- The cut list of a plan that's ready has every piece once, on an available board that's long enough for its pieces and saw cuts. Each board is under a diagram of its own cuts.
- The boards bought and on hand are enough for that, with the right number of spares. The count of joists has every one and both rims, and each joist's parts are the fewest and shortest that reach.
- There's a total just when the plan is ready and nothing lacks a price that it needs. It's exactly its lines plus tax, and never more than with the plain cutting plan, which ignores prices.
- Copying a list into the draft leaves every count on hand as it was typed.
- A deck opens only for its own people, or for an open invitation's code. Only src/access.stet and the server's rules can look inside a saved deck or its history, though other server code can see who is or was on it, and whether it was copied from.
- The function that hides the name of a deck that was copied from leaves it just for that deck's people, or for those recorded as its last.

## What's checked as it runs
- Every change is checked to see that nobody has two parts on a deck, and that only staff set someone else's name.
- A release that starts on another's decks checks that each plan is possible, that each approved one is ready, and that no approved total is exceeded or missing.
- Each Thrifty layout is checked against the cheaper of Alternating and Stepped. It may not cost more, have more lined-up joints or more pieces under 30", or add more than one joint to a row. If no layout passes, that pattern is kept.

## What's only tested
`stet test --scripts` runs the tests, which need Node 22.15 or later, and Chromium.

- **Everything that the screens show, ask and send** is tested for several people at once, with lost replies and outages (src/scenes/). That includes the example above, that a typed price goes to its own board, that a copy brings every price, that the builder's yes is sent for the approval that was asked about, and that looking around changes no draft. Fingers and paper are tested in Chromium's imitation of them, and not on a real phone or printer.
- **The rest of what the server does** is tested by examples, and against a plain model, through crashes (src/model.tests). That includes that Leave takes the person off, that the lists of decks are complete, that a copy's line names the right deck, and that deleting a deck records its last people and deletes its history.
- **The rest of privacy** is tested: no other reply tells a stranger anything, every line of history hides what it should, and a disabled account can do nothing. An invitation lasts 14 days, and opening its link goes by the latest accounts.
- **The rest of the daily limits** is tested: the counts last through a restart, a repeat is free, and the limits refuse nothing else. Take back and Remove still work when the server is short of memory (test/full_server.mjs).
- **Looking up a length's price and count on hand** is tested, and the order and the total rest on it. So are the lines for joists and screws, that nothing is listed twice, the cut list's four figures, and reading and writing lengths and prices.
- **The patterns and the other drafting tools** are tested on examples, and the patterns against a plain model too. So are the counting and costing in Thrifty's check, and that Thrifty doesn't depend on chance.
- **The cost of a cutting plan or a Thrifty layout** is tested on small cases, and isn't always the least possible.
- **The largest deck** can be priced, approved and copied from, and the page and the server agree on its total (test/largest.mjs). A crowded deck is marked quickly. Thrifty's speed was only measured by hand, at about a second in Chromium for a 60' × 60' deck with nine lengths.

## Where things are
- share/ has the plan's geometry, checks and order, which the server and the page both use. For the order, start with quotes.stet.
- src/ is the server. Start with deck.stet, deck_rules.stet, history_rules.stet and access.stet.
- site/src/ is the page. Start with deck_screen.stet and plan_draft.stet.

The page uses Stet's look, data tables, zoomable frame, undo, dialogs, tabs, toasts, tooltips and shortcuts. It leaves out menus and the combobox, since every choice fits a button, a plain select or a dialog. The decks to copy from are in a dialog, so that nothing can be typed or saved while their prices are on the way. It also leaves out the data table's grid, since a refused price has to stay as it was typed while others are edited.

## Putting it online
Anyone can join, with a code that's mailed to them, unless share/joining.stet says otherwise. Admins give roles, and can demote or disable each other. Staff can invite and disable members. Neither can see a deck that they aren't on.

For a hosting service, run `stet release --verify --target x86_64-linux-gnu` and then `stet deploy docker`, which adds a Dockerfile and out/backup. Ship everything in out/, and give it these settings. `stet doc DEPLOY BACKUPS` has the rest.
- HOST=0.0.0.0 serves other machines, and PORT is 8080 by default. HOSTS lists the names that people call it by, separated by commas, such as notes.example.com or a router's nas.lan or nas.fritz.box. The server refuses any other, apart from an address or a local name such as localhost.
- STET_BEHIND_PROXY=https says that a proxy in front of it handles TLS. With no proxy, as on a local network, set it to `none`. Passwords and cookies then travel unencrypted.
- DATA is the folder that it saves in, which has to be on a disk that lasts. After the first start, set DATA_THERE=1, so that it won't start empty if that disk is missing. Back it up with `out/backup --from FOLDER --to NEW_FOLDER`, and never with cp.
- ADMIN_EMAIL and ADMIN_PASSWORD add an admin. Use an address that's yours, since its mail can reset the password. If no admin can sign in, a new address adds another.
- SMTP is the mail relay's HOST:PORT, and SMTP_LOGIN is user:password@HOST if it needs a login. MAIL_FROM is the sender's address, and SITE_URL is where a mail's links lead.
