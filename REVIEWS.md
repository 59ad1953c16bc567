# Reviews

## 2027-01-09, of 15a9750
I found two bugs, and saw both on the built server, in Chromium. Neither loses a plan or miscounts money.

### Bugs
**1. "Save anyway" cancels a newer approval, which the builder was never asked about.**
- Input: Hana has approved TICKET.md's Porch at $444.36. Bea types $25 for 12' cedar and presses Save prices. She's asked, "Hana approved $444.36, and these prices make it $549.90." While that's open, Fred saves 11 joists 12" apart, and Hana approves the new plan at $512.54. Bea then presses Save anyway.
- Right answer: the list is refused, and saving it again asks her about $512.54 and $618.09. She agreed to cancel another approval, for another total. NOTES.md says, "the builder is asked first", and "If an approval comes in while such a list is on its way, the list is refused, and saving it again asks the builder."
- What it did: the question kept its old amounts. The list was saved, the $512.54 approval was canceled, and the total became $618.09. In a scene, the list was also saved and the new approval canceled when Bea pressed first, and her request arrived 10 seconds late, after Hana's.

**2. "How to cut each board" cuts off a short piece's length, which can then read as another length.**
- Input: a 16' 10½" × 4' deck with joists 16" apart and the default boards. Its odd rows have a joint at 192", and its even rows at 96". Open the Cut list on a screen 390 pixels wide.
- Right answer: each short piece reads 10½", since someone saws by this diagram.
- What it did: each shows "10" and a sliver of the fraction, which looks like 10', and neighbors run together. With 24' boards available, a 1' 10" piece (on a 17' 10" deck) is cut off inside its 0. At 1,280 pixels only the inch mark is lost. The line under a diagram has no lengths, but "Cuts for each row" has the right ones.

### For the owner to decide
README.md or NOTES.md names each of these gaps. I tried them, and each could hurt someone.
- **Should the Cut list say when an approval covers no price?** I approved a 12' × 8' deck with no prices, and then priced it at $17,045.99. The Cut list shows that total under an "Approved" badge. Only the Plan tab says that no price was approved.
- **Should joints that nearly line up be marked?** With touching joists at 128" and 129½", and 17 rows whose joints alternate between them, the page says "No joints line up", and the homeowner approves with no warning. The same joints on one doubled joist would count as a seam.
- **Should the crew be able to tell two people of one name apart?** A second account named "Hana" took the homeowner's part by the builder's link and approved. The framer read "Hana approved revision 2". So a builder can approve in the customer's name.
- **Is the builder's word enough for "starting from Alder Street"?** A direct call saved a $99.99 box of screws with that line, and nothing had been copied. Copying and then retyping every price would do the same, so the line doesn't vouch for any number.

### What else I tried, and found right
- Copying: over typed and bad values, from a deck with an odd name, offline, during an outage, and with a draft left for three days. Who reads the source's name after one person leaves it, it's deleted and the server restarts.
- The server: a stranger and an admin on seven of a deck's calls, a stranger's deck as a source, 16 saves at once, three people on one invitation, and a repeat across a kill and restart.
- The page: Back, Sign out and an ended session with a draft; undo after Discard and after Save; a drag that ends off the drawing; random steps; and 36 odd ways to write a price or a length.
- Size: every pattern on 60' × 60' decks, with up to 2,388 joints or with prices near their limits, each in under a second. The page and the server agreed on the total. Printed cut lists of 64 to 195 rows had every row.
- The two limits that the owner has settled are as README.md gives them. On 423 layouts of ordinary decks, 29 of 6,276 price cuts raised the total, by $20.51 at most. A refused Approve on the largest deck took 14 ms.
