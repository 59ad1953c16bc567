# Notes

## Open questions
There are none.

## Rules that always hold

### Who may see and do what
Nobody may do more than this table gives them.

| Person | May |
|-|-|
| Anyone with an account | Start a deck, which makes them its builder, and take one part on it or none |
| Everyone on a deck | See its plan, cut list, price list, people and history, and write notes. Anyone but the builder may leave |
| Its builder | Rename, resize or delete it, change its price list, invite people to its empty parts, end an unused invitation, and remove people |
| Its framer | Change the joists |
| Its finisher | Change the boards, the lengths available and the joints |
| Its homeowner | Approve the plan, and take that back |
| Someone with an invitation link | See the deck's name and who invited them, and take that part, which uses the link up |
| Anyone else, even the site's staff | See nothing of it, not even that it exists |

1. Nobody has two parts on one deck.
2. While a builder's account is disabled, each of their links gets just the answer that an ended one gets.

### The plan
3. Each row's pieces add up exactly to the deck's width.
4. Nothing is off the deck, no two joists overlap, and no piece is shorter than 6".
5. Looking around the drawing never changes a draft.

### Approval
6. An approval is of the plan and the total that the homeowner was looking at. A decision that arrives late never undoes a newer one.
7. An approved plan has joists, every joint in it sits on one, and every piece can be cut from a length that's available.
8. An approval is canceled by any change to the joists, the boards or the size, and by the homeowner's leaving or being removed. One that covers a price is also canceled by a price list that puts the total above its amount, or leaves no total. Nothing else cancels it, and its amount never changes.
9. A price list cancels only an approval that the builder was asked about and said yes to. A list that would cancel any other, even one for the same amount, is refused and stays in the draft, and saving it again asks afresh. If it would cancel nothing by the time that it arrives, it's saved.

### Prices
10. The boards bought and on hand are enough to cut every piece, and the total is exactly its lines plus tax.
11. A price that the builder types goes to the board that they were typing it for, whatever anyone else saves.
12. Copying prices never changes the deck that's copied from, or any count on hand. A copied list takes effect only when it's saved, and on the same terms as a typed one.

### History
13. Nobody rewrites a deck's history, or writes in it under another's name.
14. Each change to a deck's plan, price list, approval or people has a line in its history, and no line tells of a change that didn't happen.

### Daily limits
15. No account adds more in a day than the limits in README.md allow, and nothing that one account does uses up another's.
16. Whatever they've done that day, a homeowner can take back an approval, and a builder can remove someone. The one exception is the store's own cap on writes.

## Other rules

### People
- The builder's own part is chosen at the start and stays, so that they can't get at both layers by swapping. Anyone else who leaves can be invited back to another part.
- A new invitation for the same part ends the old one. The link's code is in its path, where a proxy may log it.
- Those who are already on a deck carry on while its builder's account is disabled. The builder's links work again if they're enabled within their 14 days.
- A request that would be refused for another reason gets that answer, even at a daily limit. A form that both renames and resizes a deck is a resize, so at the limit neither is saved.

### The deck
- Lengths are in feet and inches, to a sixteenth.
- A deck is 4' to 60' each way. It has a rim joist at each side, which is always there and carries no joints. It may have up to 200 other joists and 2,500 joints.
- A deck can't be made smaller while a saved joist or joint is in the way.
- Joists are 1½" thick, or 3" if doubled, and are placed by their middles, from the left edge.
- Each board end needs half an inch of joist. So a joint may be ¼" off the middle of a single joist, or 1" off the middle of a doubled one.
- Joints that line up, and joists more than 24" apart, don't stop an approval. The homeowner is told of them first.
- Row 1 is at the house. The last row is ripped to fit, and less than 1" left over isn't a row.
- The finisher picks the lengths available from nine usual ones, from 6' to 24'. The server takes up to 20 of any length in that range, and the page shows those too. The yard has as many of each as are wanted.

### Drafts
- The framer, the finisher and the builder each work on a draft, which nobody else sees until it's saved. The framer and the finisher see their draft's total, but the order and the total always follow the saved price list.
- A draft lasts only while its screen is open, its author has that part, and it differs from what's saved. The page asks before the screen is left.
- A save is refused if that layer or list was saved from another screen since the draft began.
- The framer and the finisher are asked before a save cancels an approval. Their "Save anyway" cancels whichever approval stands by then.
- A layer's draft loses what no longer fits when the deck shrinks, and the joints in rows that wider boards do away with.
- Only a layer's draft has Undo. The keys for Undo, Redo and Save work on the Plan tab alone.

### The drawing
- It opens on the joists for the framer, and on both layers for anyone else.
- A click or a drag snaps a joint to the nearest joist within 12", and a joist to a joint that it's nearly under. Otherwise, or with Alt held, it goes to the nearest inch.
- The chosen joist is the one that's outlined, whether it was tapped on the drawing or in the list, or just added or moved. A finger drags it, or a joint, only from within 14 pixels of it.
- A swipe is sideways until it's as far up or down as it has been to either side. From then on it's no drag, and whatever it had moved goes back. A second finger, anywhere on the screen, does the same.
- A press that has strayed is no click, even if it comes back. A click beside the deck, as on a row's number, never takes a joint out. Two quick taps on the deck are two taps for the framer and the finisher, and don't zoom.

### Patterns
- Spacing joists evenly replaces all of them, and a pattern replaces all the joints.
- A pattern lines a joint up with the row before only if that row leaves no other way.
- A pattern only uses joists' middles. So it refuses a 12' deck in 6' boards with one joist at 72¼", which joints placed by hand at 72" would cross. That can only happen where joists are over 5' apart.
- Thrifty seeks the lowest total or, with prices missing, the fewest feet cut. It may put a joint in a row that one board could cross, and its rows needn't repeat. If Alternating and Stepped cost the same, it's Alternating that Thrifty has to beat. The same deck and prices give the same layout.

### The price list
- It has a price and a count on hand (0 to 9,999) for each wood, width and length, the joists' price per foot, a box of screws' price and size (1 to 10,000), spares (a whole percentage) and tax (to three decimals), each 0 to 25%. A price is blank, or $0.00 to $9,999.99. Prices start blank, a box at 350 and the rest at zero. A bad value is refused by name.
- Saving a changed list makes no new revision.
- A blank count on hand, spares or tax means zero. $0.00 is a price.
- The Prices tab opens on the plan's wood and width, and stays on what it shows until its reader chooses another. On the saved plan's, it marks the lengths available. On any other, it says which the plan uses.
- It lists the usual lengths, any other that's already listed, and any that has been available since the tab was opened. The server takes as many as fit in a request, which is at least 10,000.

### Copying prices
- The builder is offered every other deck that they're the builder of, newest first, by name and size, or is told that there are none. Nothing can be copied while a save is on its way.
- Choosing one fills the draft from its saved list at that moment: every price, blank ones too, the box's size, spares and tax. Later changes to either list don't reach the other.
- That save's line names the last deck copied into the draft, even if prices were edited afterwards, or the copy itself changed nothing. Saving or discarding the draft forgets that deck. If it was deleted before the save, or isn't another of the builder's own, the line is the usual one.
- The name is shown only to the people who are on that deck now or, once it's deleted, who were on it at the end. Anyone else reads the usual line. So when a deck that a line names is deleted, the ids of its crew are kept.

### The order and the cut list
- There's a total only if the joists, the screws and every length available have prices, in the plan's wood and width. Whenever there's none, the page says what's missing.
- For each length, the order buys the boards cut, plus spares, less those on hand, and never fewer than none. Spares are their percentage of all the boards cut, rounded up, in the longest length cut.
- Each joist is bought in the fewest equal parts of 24' or less, rounded up to even feet, and at least 8'.
- It takes two screws wherever a row crosses a joist, whether single, doubled or a rim, and two more for each joint. They're bought in whole boxes.
- Tax is on the sum, rounded half up to a cent.
- The cut list allows ⅛" for each saw cut, and nothing for a gap at a joint.
- The plain cutting plan takes the longest piece left, and the length that it and the others fill best. It's used whenever there's no total, and otherwise kept unless another costs less. A cheaper one may cut a single board that's longer than it needs, if that makes the spares cheaper.
- "Boards to buy" and "Linear feet" count what's bought, with the spares and without those on hand. "Offcuts" is a share of the boards that are cut.
- Each board's diagram has all of its pieces' lengths under it, in order. A piece also has its own inside it, if all of that fits. No length is shown in part, on paper or on a screen of 360 pixels or more.
- On a screen that's too narrow for two columns, such as a phone's, "What to buy" and its total come before "Cuts for each row".

### Approving a price
- An Approve that was sent before the price list changed is refused as out of date, even if the list has been put back. A new list doesn't hold up Take back or Delete.
- A plan with no total can be approved. That approval covers no price, as do those from before there were prices.
- While an approval stands, the Cut list says beside its total, on screen and on paper, what amount was approved, or that the approval covers no price. It says neither beside the total of the framer's or the finisher's draft.
