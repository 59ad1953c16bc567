# Boards over Joists

A shared plan for a rectangular deck. The framer places the joists, the finisher lays out the boards, and the homeowner approves the pattern once every joint lands on something. The app draws both layers, marks joints that hang in the air or line up, and lists what to cut and what to buy. NOTES.md has the rules, and the questions that the brief leaves open.

    stet run --watch    # serves it at http://127.0.0.1:8081, and prints the mail that it would send
    stet test           # needs Node 22.15 or later, and Chromium for the tests of the pointer
    stet prove

Create an account, start a deck, and send the links on its People tab to the others. Each part needs its own account, so to try it alone, use private windows.

## What's proved
These hold for every mutation, including any that's added later (src/deck_rules.stet).
- Only the framer changes the joists, and only the finisher changes the boards.
- Any change to the plan, or of homeowner, cancels the approval. Otherwise only the homeowner gives it or takes it back.
- An approved plan has joists, each of its joints sits on one, and no piece is longer than the longest board available.
- Each row's pieces add up exactly to the deck's width, and no piece in a saved plan is under 6".
- Only the builder renames, resizes or deletes a deck, or invites people. Anyone else gets a part only while an invitation for it is open.
- Nobody changes a deck's history while the deck exists, or adds to it in another's name.

These are proved of the functions that work them out.
- The joints that are found to hang are exactly those with no joist under them. Joints at the same place in neighboring rows are all found to line up.
- The cutting plan has each piece that it's given once, on a board that's available and is long enough for its pieces and saw cuts. It leaves a piece out only if no board is that long.
- A deck is only opened for someone who is on it or has an open invitation's code. The compiler checks that only src/access.stet and the rules can look inside a saved deck or its history.

The proofs take Stet's store on trust. That nobody has two parts is checked on every change.

## What's only tested
- That a proper save or approval is accepted, and that one from an out-of-date screen is refused.
- That no reply tells a stranger anything about a deck, and that an invitation works only once.
- How many rows a deck has, and the rest of the rules for overlapping joists, lined-up joints and wide spans.
- Reading and writing lengths, the patterns, and how much a cutting plan wastes, which isn't always the least possible.
- Everything on the screens. src/scenes/ opens them for several people at once, with lost replies and outages.

The app checks a layout, and not a structure. It knows nothing of loads, beams or building codes.

## Where things are
- share/ has the plan's geometry and checks, which the server and the page both use.
- src/ is the server. Start with deck.stet, deck_rules.stet and access.stet.
- site/src/ is the page. Start with deck_screen.stet and plan_draft.stet.

The page uses Stet's look, data tables, zoomable frame, undo, dialogs, tabs, toasts, tooltips and shortcuts. It leaves out menus, since every choice fits a button or a plain select.

Anyone can join, with a code that's mailed to them, unless share/joining.stet says otherwise. Admins give roles, and can demote or disable each other. Staff can invite and disable members. Neither can see a deck that they aren't on.

## Putting it online
For a hosting service, run `stet release --verify --target x86_64-linux-gnu` and then `stet deploy docker`, which adds a Dockerfile and out/backup. Ship everything in out/, and give it these settings. `stet doc DEPLOY BACKUPS` has the rest.
- HOST=0.0.0.0 serves other machines, and PORT is 8080 by default. HOSTS lists the names that people call it by, separated by commas, such as notes.example.com or a router's nas.lan or nas.fritz.box. The server refuses any other, apart from an address or a local name such as localhost.
- STET_BEHIND_PROXY=https says that a proxy in front of it handles TLS. With no proxy, as on a local network, set it to `none`. Passwords and cookies then travel unencrypted.
- DATA is the folder that it saves in, which has to be on a disk that lasts. After the first start, set DATA_THERE=1, so that it won't start empty if that disk is missing. Back it up with `out/backup --from FOLDER --to NEW_FOLDER`, and never with cp.
- ADMIN_EMAIL and ADMIN_PASSWORD add an admin. Use an address that's yours, since its mail can reset the password. If no admin can sign in, a new address adds another.
- SMTP is the mail relay's HOST:PORT, and SMTP_LOGIN is user:password@HOST if it needs a login. MAIL_FROM is the sender's address, and SITE_URL is where a mail's links lead.
