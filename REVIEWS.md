# Reviews

## 2027-01-08, of 2b84336, after Undo was added

Each case begins in the opening scene, paused at beat 600, and was seen on the page in Chromium. A spot is (row, column). Both bugs come from using a tool while an undo is waiting for a badger.

### Bugs

**1. A tunnel that's dug again straight after Undo fills itself in.**

- **Input:** Drag the spade from (12, 22) to (17, 25), which puts the heap at 6. Press "One step" four times, and then Undo. Make the same drag again, and play 40 beats.
- **Right answer:** The whole tunnel is open, and the heap is at 6. The second drag was never undone, and the trowel was never used. Undoing a slip and trying again is what the ticket asks Undo for.
- **What it did:** Undo's red crosses stay on the passages that the second drag runs along, and those close. The heap ends at 1, and the tunnel is gone but for one passage. README.md says that those marks become "like any others", but not that a fresh drag is lost by it.
- **A smaller case:** Drag from (12, 16) to (13, 16), step once, undo, and drag again. Within 20 beats the room is earth, the heap is at 0, and Undo is disabled.
- **How often:** I made 58 random short drags, undid each two seconds later, and repeated it a second after that. The undo had to wait in 33, and 17 ended without some of what the drag first dug.

**2. An undone dig can stay for good, while the old tunnel that it replaced stays closed.**

- **Input:** With the trowel, mark the entrance from (0, 4) to (1, 4), which waits. Drag the spade from (1, 4) to (0, 5), and the old entrance closes. Press "One step" twice, and then Undo. Tap a side room at (8, 23), undo that too, and play a minute.
- **Right answer:** The new entrance is filled in once its badger has left, as the help says. The old one is open and marked again, since README.md says "A mark that could only close because of that digging is reopened, and waits again." Its one exception is a heap with no room, and here the heap is at 0.
- **What it did:** The old entrance stays closed from the press on. The new one stays open under a cross that never closes, with "Chambers and haystacks need two ways in." The dig has left Undo's list, so the next press takes back the mark before it. Without the tap at (8, 23), the undo does finish. Of the 40 beats after the dig, a press went this way at 6.

### For the owner to decide

- **Undo during a drag that has changed nothing takes back the stroke before.** Drag from (12, 16) to (15, 16). Then hold a drag along the old tunnel from (7, 22) to (7, 24), and press Z. The heap goes from 3 to 0, and there's no redo. The ticket says both that a press during a drag takes that drag back, and that a stroke that changed nothing doesn't count.
- **Marks are lost without a question if nothing has been dug.** Mark the tunnel from (7, 23) to (7, 24), and press N. A new burrow starts at once, and Undo can't bring the old one back. As README.md says, nothing is saved either.
- **On a small phone held sideways, the panels overlap.** At 568 by 320 with both notices, the card covers the lower edge of the second one. Its words and button still show.
- **A poor burrow makes errands long,** as README.md allows. With the whole burrow marked, one took 681 beats, which is nearly six minutes. Otherwise the longest was 462.

### Tried, and found nothing

- **The rules, off the page:** 40 burrows for 3,000 beats each, untouched, wholly marked, or under random digging, filling and undoing. No badgers shared or traded spots or were buried, the straw came to 2,400, and the eldest always moved. In five more runs of 600 beats, no badger stayed put when it could have pushed.
- **Undo, off the page:** 120 sessions of up to 20 long strokes with beats in between, most from a full heap, and then all undone in a rush. Each was back at its first tunnels within 40 beats, and every waiting mark had a reason. Nor could I make an undo wait for ever by rerouting a tunnel with the heap full.
- **The page:** Z behind the help and the question, Z with Shift or Alt, Z after "Clear marks", a dialog opened during a drag, a drag that ends on the Undo button, and seven other window sizes with both notices. Through 12 drags, 8 undos and 60 beats, the heap, the straw and the number backing up matched a world played beside it.

I didn't try a real GPU, a real phone or any browser but Chromium.
