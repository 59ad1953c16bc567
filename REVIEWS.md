# Reviews
Each review tells of the code as it was then. Of the bugs below, only the second review's 5 and 6 remain, and README.md gives them as known limits. The owner has answered the questions: the Cut list now says what was approved, and on the other seven the rules stay.

## 2027-01-09, of 15a9750
I found two bugs, and saw both on the built server, in Chromium. Neither loses a plan or miscounts money.

### Bugs
**1. "Save anyway" cancels a newer approval, which the builder was never asked about.**
- Input: Hana has approved TICKET.md's Porch at $444.36. Bea types $25 for 12' cedar and presses Save prices. She's asked, "Hana approved $444.36, and these prices make it $549.90." While that's open, Fred saves 11 joists 12" apart, and Hana approves the new plan at $512.54. Bea then presses Save anyway.
- Right answer: the list is refused, and saving it again asks her about $512.54 and $618.09. She agreed to cancel another approval, for another total. NOTES.md says, "the builder is asked first", and "If an approval comes in while such a list is on its way, the list is refused, and saving it again asks the builder."
- What it did: the question kept its old amounts. The list was saved, the $512.54 approval was canceled, and the total became $618.09. In a scene, the list was also saved and the new approval canceled when Bea pressed first, and her request arrived 10 seconds late, after Hana's.

**2. "How to cut each board" cuts off a short piece's length, which can then read as another length.**
- Input: a 16' 10½" × 4' deck with joists 16" apart and the default boards. Its odd rows have a joint at 192", and its even rows at 96". Open the Cut list on a screen 390 pixels wide.
- Right answer: each short piece reads 10½", since someone saws by this diagram.
- What it did: each shows "10" and a sliver of the fraction, which looks like 10', and neighbors run together. With 24' boards available, a 1' 10" piece (on a 17' 10" deck) is cut off inside its 0. At 1,280 pixels only the inch mark is lost. The line under a diagram has no lengths, but "Cuts for each row" has the right ones.

### For the owner to decide
README.md or NOTES.md names each of these gaps. I tried them, and each could hurt someone.
- **Should the Cut list say when an approval covers no price?** I approved a 12' × 8' deck with no prices, and then priced it at $17,045.99. The Cut list shows that total under an "Approved" badge. Only the Plan tab says that no price was approved.
- **Should joints that nearly line up be marked?** With touching joists at 128" and 129½", and 17 rows whose joints alternate between them, the page says "No joints line up", and the homeowner approves with no warning. The same joints on one doubled joist would count as a seam.
- **Should the crew be able to tell two people of one name apart?** A second account named "Hana" took the homeowner's part by the builder's link and approved. The framer read "Hana approved revision 2". So a builder can approve in the customer's name.
- **Is the builder's word enough for "starting from Alder Street"?** A direct call saved a $99.99 box of screws with that line, and nothing had been copied. Copying and then retyping every price would do the same, so the line doesn't vouch for any number.

### What else I tried, and found right
- Copying: over typed and bad values, from a deck with an odd name, offline, during an outage, and with a draft left for three days. Who reads the source's name after one person leaves it, it's deleted and the server restarts.
- The server: a stranger and an admin on seven of a deck's calls, a stranger's deck as a source, 16 saves at once, three people on one invitation, and a repeat across a kill and restart.
- The page: Back, Sign out and an ended session with a draft; undo after Discard and after Save; a drag that ends off the drawing; random steps; and 36 odd ways to write a price or a length.
- Size: every pattern on 60' × 60' decks, with up to 2,388 joints or with prices near their limits, each in under a second. The page and the server agreed on the total. Printed cut lists of 64 to 195 rows had every row.
- The two limits that the owner has settled are as README.md gives them. On 423 layouts of ordinary decks, 29 of 6,276 price cuts raised the total, by $20.51 at most. A refused Approve on the largest deck took 14 ms.

## 2027-01-09, second review, of 8b84dc7
I looked where the first review didn't: touch, someone else's save during typing, the printed plan, accounts and upgrading. I found six bugs. The first can put a wrong price in an approved total, the next two change a draft unasked, and the rest are small. I saw 1 to 5 on the built server in Chromium, with its emulated touch screen for the phone, and 6 in a scene. The code hasn't changed since the first review, so its two bugs are still open.

### Bugs
**1. The finisher's save sends the builder's typing to another wood's price.**
- Input: Porch has 12' cedar at $18.50. Bea opens the Prices tab, which shows cedar, and starts to type 19.25 over that price. After the 1, Fin saves the boards as ipe. She types the rest, and presses Enter.
- Right answer: 12' cedar is $19.25, and ipe is still blank, so the plan has no total. She typed in the cedar field and never chose another, and only the builder is to change the list.
- What it did: the table switched to ipe, with no message, and kept her cursor. It saved cedar at $1.00, out of sight, and ipe at $9.25. Hana was then shown $334.21 for the ipe deck, and approved it.
- It needn't come in the middle of a number, and a new width does it too. With her cursor in 12' cedar when Fin saved 7¼" boards, all of her 19.25 went to that width, and 5½" stayed at $18.50.

**2. On a phone, the framer's swipe to look around moves a joist, and a pinch does nothing.**
- Input: a 20' × 12' deck with joists every 16", on a touch screen 390 pixels wide. Fred presses Zoom in, puts a finger on the boards at 118", between two joists, and swipes straight up.
- Right answer: the drawing pans, and no joist moves, since his finger was off the joist and never went sideways. A pinch zooms, as it does for the finisher and the homeowner.
- What it did: nothing panned, and the joist at 112" went to 118" in his draft. Swipes from 106", 108" and 117" moved it there too. Those from 104" and 120", just midway between joists, panned. None of five pinches zoomed, though the same five did for Fin and Hana. Undo is offered, but he has to notice before he saves.

**3. Clicking a row's number can take a joint out.**
- Input: a 20' × 12' deck, with joists spaced 16" from the middle, so that the first is at 8". Row 3 has joints at 8" and 120". Fin clicks the 3 beside the drawing, with a mouse.
- Right answer: it shows 8" + 9' 4" + 10', and changes nothing. The hint says, "Click a row's number to see its pieces."
- What it did: it removed the joint at 8" from his draft, and showed 10' + 10'. A row whose first joint was at 24" was left alone.

**4. On a phone, nothing can be dragged until the drawing is zoomed in.**
- Input: bug 2's deck and screen, not zoomed. Fred drags the joist at 96" to 88" or 56", or Fin drags a joint at 96" to 64" or 56".
- Right answer: it moves. The hint under the drawing says, "Drag one to move it".
- What it did: nothing moved, and nothing said to zoom in first.

**5. A printed plan can lose its name and revision to another sheet.**
- Input: Hana prints the Plan tab of a 20' × 12' deck called Alder Street, with no prices, on upright Letter paper.
- Right answer: the heading is on the drawing's sheet, as it is for Porch, so that the crew can tell which deck and revision they're holding.
- What it did: the first sheet had only the heading, and the second had the drawing, with no name or revision. An approved 24' 6" × 12' 3" deck split in the same way.

**6. An invitation ends partway through the day that it's said to work by.**
- Input: Bea makes a link at 9 in the morning on March 1. The page says, "It works once, for whoever opens it by Mar 15, 2027." Hana opens it at noon on March 15.
- Right answer: NOTES.md's 14 days have passed, so the page should have given the time, or the day before.
- What it did: "That invitation has been used or has ended."

### For the owner to decide
NOTES.md names each of these rules. I tried them, and each could hurt someone.
- **Should trying wider boards cost joints?** On a 20' × 12' deck with 20' boards and a joint in each of its 26 rows, Fin chose 7¼" and then 5½" again. The last six rows had lost their joints, with no message, and all four checks passed. Choosing the old width doesn't bring them back.
- **Should a joint over two touching joists hang?** With joists at 96" and 97½", a joint at 96¾" has 1½" under each end, where the rule asks for half an inch. It's marked as hanging, which stops approval. Only a joist that's ticked as Doubled counts as a pair.
- **Should a very narrow last row be marked?** A deck 7' 8" deep ends in a strip 1" wide. All four checks passed, and Hana approved with no warning. Only the Cut list says how narrow it is.
- **Should a draft outlast its tab?** After a reload, the framer's draft was gone. The browser asks first, but a phone that discards a tab in the background can't ask.

### What else I tried, and found right
- Upgrading from the release before prices (7e3871b), with two tabs left open. The plan, history and approval came through, the framer's draft saved, and the old page's Approve was refused as out of date.
- Accounts: an open tab got no new notes once its user was disabled or their password was changed. A reset link worked once, and ended the old session. Joining with a taken or an invited address was refused. A half-written note didn't reach the next person to sign in.
- The data: a second server on the same folder waited, and one on a log that was cut short refused to start. 95 notes paged in order while others were posted.
- The page: a rename and a resize from two screens, going straight back to another deck with a draft, refused moves and doublings, Ctrl+S, markup in a note, bad addresses, each tab at 360 pixels, and printing in dark mode.
- All four patterns on 400 random decks, with uneven and doubled joists, prices from $0.00 to $9,999.99 and up to 9,999 boards on hand. None panicked, and each layout over joists was ready and had a total. Dragging a joist under 1,891 joints took about 40 ms a step.
- I didn't try a real phone, other browsers, real mail or out/backup.
