# Reviews

## 2027-01-08, of 2b84336, after Undo was added

Each case begins in the opening scene, paused at beat 600, and was seen on the page in Chromium. A spot is (row, column). Both bugs come from using a tool while an undo is waiting for a badger.

### Bugs

**1. A tunnel that's dug again straight after Undo fills itself in.**

- **Input:** Drag the spade from (12, 22) to (17, 25), which puts the heap at 6. Press "One step" four times, and then Undo. Make the same drag again, and play 40 beats.
- **Right answer:** The whole tunnel is open, and the heap is at 6. The second drag was never undone, and the trowel was never used. Undoing a slip and trying again is what the ticket asks Undo for.
- **What it did:** Undo's red crosses stay on the passages that the second drag runs along, and those close. The heap ends at 1, and the tunnel is gone but for one passage. README.md says that those marks become "like any others", but not that a fresh drag is lost by it.
- **A smaller case:** Drag from (12, 16) to (13, 16), step once, undo, and drag again. Within 20 beats the room is earth, the heap is at 0, and Undo is disabled.
- **How often:** I made 58 random short drags, undid each two seconds later, and repeated it a second after that. The undo had to wait in 33, and 17 ended without some of what the drag first dug.

**2. An undone dig can stay for good, while the old tunnel that it replaced stays closed.**

- **Input:** With the trowel, mark the entrance from (0, 4) to (1, 4), which waits. Drag the spade from (1, 4) to (0, 5), and the old entrance closes. Press "One step" twice, and then Undo. Tap a side room at (8, 23), undo that too, and play a minute.
- **Right answer:** The new entrance is filled in once its badger has left, as the help says. The old one is open and marked again, since README.md says "A mark that could only close because of that digging is reopened, and waits again." Its one exception is a heap with no room, and here the heap is at 0.
- **What it did:** The old entrance stays closed from the press on. The new one stays open under a cross that never closes, with "Chambers and haystacks need two ways in." The dig has left Undo's list, so the next press takes back the mark before it. Without the tap at (8, 23), the undo does finish. Of the 40 beats after the dig, a press went this way at 6.

### For the owner to decide

- **Undo during a drag that has changed nothing takes back the stroke before.** Drag from (12, 16) to (15, 16). Then hold a drag along the old tunnel from (7, 22) to (7, 24), and press Z. The heap goes from 3 to 0, and there's no redo. The ticket says both that a press during a drag takes that drag back, and that a stroke that changed nothing doesn't count.
- **Marks are lost without a question if nothing has been dug.** Mark the tunnel from (7, 23) to (7, 24), and press N. A new burrow starts at once, and Undo can't bring the old one back. As README.md says, nothing is saved either.
- **On a small phone held sideways, the panels overlap.** At 568 by 320 with both notices, the card covers the lower edge of the second one. Its words and button still show.
- **A poor burrow makes errands long,** as README.md allows. With the whole burrow marked, one took 681 beats, which is nearly six minutes. Otherwise the longest was 462.

### Tried, and found nothing

- **The rules, off the page:** 40 burrows for 3,000 beats each, untouched, wholly marked, or under random digging, filling and undoing. No badgers shared or traded spots or were buried, the straw came to 2,400, and the eldest always moved. In five more runs of 600 beats, no badger stayed put when it could have pushed.
- **Undo, off the page:** 120 sessions of up to 20 long strokes with beats in between, most from a full heap, and then all undone in a rush. Each was back at its first tunnels within 40 beats, and every waiting mark had a reason. Nor could I make an undo wait for ever by rerouting a tunnel with the heap full.
- **The page:** Z behind the help and the question, Z with Shift or Alt, Z after "Clear marks", a dialog opened during a drag, a drag that ends on the Undo button, and seven other window sizes with both notices. Through 12 drags, 8 undos and 60 beats, the heap, the straw and the number backing up matched a world played beside it.

I didn't try a real GPU, a real phone or any browser but Chromium.

## 2027-01-08, of f58249d, a second look

This one looks away from Undo: at starting a new burrow, raw mouse, key and touch events, long runs and the picture. The code hasn't changed since the review above, so its two bugs still stand. The page was built with `stet build`, and driven in Chromium at 1280 by 800 through the DevTools protocol.

### Bugs

**1. A drag that begins just after "New burrow" digs a tunnel across the whole hill.**

- **Input:** Open the page, and press "New burrow" or N. The page is busy for about 0.8 seconds. Within half a second of the press, begin a drag with the spade at pixel (400, 450), and take a second and a half to move it 90 pixels to the right.
- **Right answer:** It digs along the drag, which is three spots long, or else it digs nothing. The same drag, begun 2.5 seconds after the press, put the heap at 2 in one burrow and at 5 in another.
- **What it did:** It dug from the hill's bottom right corner, which is off the screen, all the way to the pointer. In six tries of six, the heap ended at 44 to 56 of 200. Undo does take it back.
- **A click goes astray too.** A click on the sky at (640, 130), 0.3 seconds after the press, dug 1 or 2 passages. After 2.5 seconds it dug none, as it should. A double click on "Start over" left the new burrow with 1 or 2 barrows on its heap, in four tries of four. In the one that I looked at, the hole was in that same corner.
- **To see it:** Use a real mouse, or send the events without waiting for the page to answer. The same steps in a `test_tabs` test didn't show it.

### For the owner to decide

Those that give a spot begin in the opening scene.

- **A dead end can look like a way into a chamber.** Drag the spade through (10, 28), (10, 29), (11, 29), (11, 30), (11, 31) and (11, 32). The chamber's roof is drawn wide open to the new tunnel, but no passage joins them. A mark from (10, 28) to (10, 29) says "That would cut off a tunnel.", though the picture shows a loop. README.md names this gap only for side rooms.
- **Holding N freezes the page.** While nothing has been dug, each repeat of the key lays out another burrow. A second of repeats took 19 seconds to clear.
- **A double click with the trowel fills in two passages.** Drag the spade from (12, 16) to (15, 16), and then click twice between (7, 23) and (7, 24) with the trowel. The heap goes from 3 to 1. Where a mark has to wait, the second click would unmark it.
- **A drag digs on when its owner may think that it's over.** It does so behind the help if `?` is pressed, and with only the right button held if that went down before the left came up. Pressing 0 for "Show all" in a drag of 2 passages made it one of 14. If the page never hears the button come up, it digs under a mouse with no button held, though I only saw that by leaving the event out.
- **A pinch digs if its second finger is late.** With the spade in hand, the first finger only has to slide 12 pixels before the other lands. At 8 pixels nothing was dug.
- **`?` doesn't list the keys in a window 700 pixels wide or less,** though README.md says that it lists them. It does at 800. That leaves out someone who uses the keyboard with the browser zoomed in.

### Tried, and found nothing

- **Long runs, off the page:** Four untouched burrows for 60,000 beats each, which is over eight hours. The eldest moved at every beat, no errand took over 208 beats, and loads never fell below 169 a minute. The straw was still spread over all the sites at the end.
- **New burrows, off the page:** 1,200 random seeds each gave a sound burrow with 240 badgers. In 200 of them, a tap of the trowel on the middle of each passage picked just that one, or none if it can't be marked.
- **Drags, off the page:** In 1,369 smooth drags along old tunnels, the spade dug nothing, and the trowel marked just the passages that it ran along, in order.
- **The page:** Caps Lock, Ctrl+Z on a Russian keyboard, holding Z or Shift+L, right and middle clicks, a long press, a tap with two fingers, and losing the GPU in the middle of a drag by mouse or by finger. "Show all" looked right at 320 by 568 and at 1720 by 500. With 188 marks waiting, a long drag and its undo left no frame over 43 ms, apart from drawing. Through 40 minutes of the burrow's time, the page's JavaScript memory stayed at about 6 MB.

I didn't try a real GPU, a real phone or any browser but Chromium.
