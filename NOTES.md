# Notes

## Open questions
There are none.

## Rules that always hold

### Who may see and do what
| Person | May |
|-|-|
| Anyone with an account | Start a deck, and take one part on it or none |
| Everyone on a deck | See its plan, cut list, price list, people and history, and write notes |
| Its builder | Rename, resize or delete it, change its price list, invite people to its empty parts, and remove them |
| Its framer | Change the joists |
| Its finisher | Change the boards, the lengths available and the joints |
| Its homeowner | Approve the plan, and take that back |
| Someone with an invitation link | See the deck's name and who invited them, and take that part, unless the builder's account is disabled |
| Anyone else, even the site's staff | See nothing of it, not even that it exists |

### The plan
1. Each row's pieces add up exactly to the deck's width.
2. Nothing is off the deck, no two joists overlap, and no piece is shorter than 6".
3. Only the framer changes the joists, and only the finisher changes the boards.
4. Nobody has two parts on one deck.

### Approval
5. Only the homeowner approves, and only the plan that they were looking at. A decision that arrives late never undoes a newer one.
6. An approved plan has joists, every joint in it sits on one, and every piece can be cut from a length that's available.
7. Any change to the joists, the boards or the size cancels the approval. So does the homeowner's leaving.

### People and history
8. Nobody gets a part without the builder's invitation, and only they or the builder can end that part. An invitation works once, and only the builder can end it unused.
9. Only the builder renames, resizes or deletes a deck.
10. Nobody rewrites a deck's history. Only the deck's own people write in it, and never under another's name.
11. Each change to a deck's plan, price list, approval or people has a line in its history, and no line tells of a change that didn't happen.
12. Nobody gets a part, or learns anything of a deck, by the link of a builder whose account is disabled.

### Daily limits
README.md gives the limits, and what they count.

13. No account adds more in a day than its limits allow, and nothing that one account does uses up another's.
14. Whatever they've done that day, a homeowner can take back an approval, and a builder can remove someone. The one exception is the store's cap: after 100,000 writes in a day, it refuses all of an account's writes until some expire.

### Prices
15. An approval that covers a price is for the total that the homeowner saw, and never stands while the deck's total is higher or missing.
16. The boards bought and on hand are enough to cut every piece, and the total is exactly its lines plus tax.
17. Only the builder changes the price list, and nobody off the deck sees it.
18. Copying prices never changes the deck that's copied from, or any count on hand.
19. A copied list takes effect only when it's saved, and on the same terms as a typed one.
20. A price that the builder types goes to the board that they were typing it for, whatever anyone else saves.
21. A price list never cancels an approval that the builder wasn't asked about.

### The drawing
22. Looking around the drawing never changes a draft.

## Other rules
- Whoever starts a deck is its builder, who sets its size and picks its people.
- An invitation belongs to whoever has the link. They take the part under a name of their choice, so a builder can take a second part, or approve, from a second account. The link's code is in its path, where a proxy may log it.
- Each board end needs half an inch of joist. So a joint may be ¼" off the middle of a single joist, or 1" off the middle of a doubled one.
- Joints that line up only warn. They're marked, and the homeowner is told before approving. Only joints at exactly the same place, or on the same joist, count as lined up.
- A pattern only uses joists' middles. So it refuses a 12' deck in 6' boards with one joist at 72¼", which joints placed by hand at 72" would cross. That can only happen where joists are over 5' apart.
- The yard has as many boards as are wanted, in the lengths available. The finisher says which those are, and the cut list says how many to buy.
- There's no metric. Lengths are in feet and inches, to a sixteenth.
- A request that would be refused for another reason gets that answer, even at a limit.
- Taking back an approval and removing someone go through even when the server is too short of memory to save other changes.
- A form that both renames and resizes a deck is a resize, so at the limit neither is saved.
- The builder's own part is chosen at the start and stays, so that they can't get at both layers by swapping. Anyone else who leaves can be invited back to another part.
- An invitation lasts 14 days. A new one for the same part ends the old one.
- While a builder's account is disabled, each of their links gets just the answer that an ended one gets. It works again if they're enabled within its 14 days. Whoever is already on the deck carries on.
- A deck is 4' to 60' each way. It has a rim joist at each side, which is always there and carries no joints. It may have up to 200 other joists and 2,500 joints.
- Joists are 1½" thick, or 3" if doubled, and are placed by their middles, from the left edge.
- Row 1 is at the house. The last row is ripped to fit, and less than 1" left over isn't a row.
- Joists more than 24" apart are marked, but don't stop an approval.
- The framer and the finisher work on a draft, which nobody else sees until it's saved. Saving a layer unchanged cancels nothing, and nor does a new name or a note.
- A save is refused if that layer was saved from another screen since the draft began.
- A draft lasts only while its screen is open, its author has that part, and it differs from what's saved. The page asks before the screen is left.
- A deck can't be made smaller while a saved joist or joint is in the way. A draft just loses what no longer fits, and so do the joints in rows that wider boards do away with.
- A click or a drag snaps a joint to the nearest joist within 12", and a joist to a joint that it's nearly under. Otherwise, or with Alt held, it goes to the nearest inch.
- README.md gives the rule for fingers. The chosen joist is the one that's outlined, whether it was tapped on the drawing or in the list, or just added or moved. A finger drags it, or a joint, only from within 14 pixels of it.
- A swipe is sideways until it's as far up or down as it has been to either side. From then on it's no drag, and whatever it had moved goes back. A second finger, anywhere on the screen, does the same.
- A press that has strayed is no click, even if it comes back. A click beside the deck, as on a row's number, never takes a joint out. Two quick taps on the deck are two taps for the framer and the finisher, and don't zoom.
- The finisher picks from nine usual lengths, from 6' to 24'. The server takes up to 20 of any length in that range, and the page shows those too.
- Spacing joists evenly replaces all of them, and a pattern replaces all the joints. Both can be undone.
- A pattern lines a joint up with the row before only if that row leaves no other way.
- The cut list allows ⅛" for each saw cut, and nothing for a gap at a joint.
- Each board's diagram has all of its pieces' lengths under it, in order. A piece also has its own inside it, if all of that fits. No length is shown in part, on paper or on a screen of 360 pixels or more.

### The price list
- It has a price and a count on hand (0 to 9,999) for each wood, width and length, the joists' price per foot, a box of screws' price and size (1 to 10,000), spares (a whole percentage) and tax (to three decimals), each 0 to 25%. A price is blank, or $0.00 to $9,999.99. Prices start blank, a box at 350 and the rest at zero. A bad value is refused by name.
- Saving a changed list adds a line to the history, and makes no new revision. Its draft, an unchanged save and an overtaken save work as a layer's do. The order and the total follow the saved list, and not the builder's draft.
- A blank count on hand, spares or tax means zero. $0.00 is a price.
- The Prices tab opens on the plan's wood and width, and stays on what it shows until its reader chooses another. Whenever that isn't the plan's, it says which the plan uses.
- It lists the usual lengths, any other that's already listed, and any that has been available since the tab was opened. The server takes as many as fit in a request, which is at least 10,000.
- Under the plan's wood and width, the Prices tab marks the lengths available. It goes by the saved plan.

### Copying prices
- The builder is offered every other deck that they're the builder of, newest first, by name and size, or is told that there are none.
- Choosing one fills the draft from its saved list at that moment: every price, blank ones too, the box's size, spares and tax. Counts on hand stay as the draft has them. Later changes to either list don't reach the other.
- That save's line names the last deck copied into the draft, even if prices were edited afterwards, or the copy itself changed nothing. Saving or discarding the draft forgets that deck. Nothing can be copied while a save is on its way.
- The line keeps the name that the deck had at the save. If it was deleted before the save, or isn't another of the builder's own, the line is the usual one.
- The name is shown only to the people who are on that deck now or, once it's deleted, who were on it at the end. Anyone else reads the usual line. So when a deck that a line names is deleted, the ids of its crew are kept.

### The order
- For each length, it buys the boards cut, plus spares, less those on hand, and never fewer than none. Spares are their percentage of all the boards cut, rounded up, in the longest length cut.
- Each joist is bought in the fewest equal parts of 24' or less, rounded up to even feet, and at least 8'.
- It takes two screws wherever a row crosses a joist, whether single, doubled or a rim, and two more for each joint. They're bought in whole boxes.
- Tax is on the sum, rounded half up to a cent.
- There's a total only when the plan is ready for approval, and the joists, the screws and every length available have prices, in the plan's wood and width. Otherwise the page says what's missing. The framer and the finisher see their draft's total.
- With a total, the cutting plan seeks the lowest, and never costs more than the plain one. The plain one takes the longest piece left and the length that it and the others fill best, and is used whenever there's no total.
- If two cutting plans cost the same, the plain one is kept. A cheaper one may cut a single board that's longer than it needs, if that makes the spares cheaper.
- On a screen that's too narrow for two columns, such as a phone's, "What to buy" and its total come before "Cuts for each row".
- "Boards to buy" and "Linear feet" count what's bought, with the spares and without those on hand. "Offcuts" is a share of the boards that are cut.
- Thrifty seeks the lowest total or, with prices missing, the fewest feet cut. Against the cheaper of Alternating and Stepped (Alternating, if tied), it never costs more, has more lined-up joints or more pieces under 30", or adds more than one joint to a row. The same deck and prices give the same layout.
- Thrifty may put a joint in a row that one board could cross, and its rows needn't repeat. If it finds nothing cheaper, it lays the cheaper of those two patterns.

### Approving a price
- The homeowner approves the plan and its total together. An Approve that was sent before the price list changed is refused as out of date, even if the list has been put back. A new list doesn't hold up Take back or Delete.
- A list that puts the total above the approved amount, or leaves no total, cancels the approval, and the builder is asked first. Any other list leaves it standing, at the approved amount.
- The builder's yes covers only the approval that they were asked about. A list that would cancel any other, even one for the same amount, is refused and stays in the draft, and saving it again asks afresh. If it would cancel nothing by the time that it arrives, it's saved.
- While an approval stands, the Cut list says beside its total, on screen and on paper, what amount was approved, or that the approval covers no price. It says neither beside the total of the framer's or the finisher's draft.
- A plan with no total can be approved. That approval covers no price, as do those from before there were prices, and no price list cancels it.
