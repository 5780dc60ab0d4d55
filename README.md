# No Room to Pass

A hill is cut open to show an old burrow, where 240 badgers haul bedding through tunnels one body wide. Fresh straw goes to distant chambers, gets slept on, and is carried back up to the haystacks to air. Nobody can pass, so whoever has been trying longest pushes the others back until they find a side room. The walls take on a shine wherever that keeps happening, which shows you where to dig.

    stet run     # serves it at http://127.0.0.1:8080, for a browser that has WebGPU
    stet prove   # proves the claims
    stet test    # runs the tests, some of them in Chromium. Add --scripts for those in test/

## What you can do

- **Dig.** Tap for a side room, or drag for a loop. Badgers avoid walking against the stream, so a loop can become two lanes. The tally shows whether more straw is getting through. In a wide window it has a bar of where the straw is, and each count is marked with its part's color.
- **Mind the heap.** Each new passage puts a barrow on the spoil heap, which starts empty and holds 200. The tally counts them, and a mound on the meadow shows them. While it's full nothing is dug, and a drag that fills it digs no further.
- **Fill in.** The trowel puts a red cross on passages to be closed, old or new, and each one that closes takes a barrow off the heap. A tap marks or unmarks one, and a drag marks those that it runs along. The meadow's path and the inside of a chamber can't be marked.
- **Undo.** The button, Z, Ctrl+Z or ⌘Z takes back the latest stroke, and each further press goes one further back, up to 20. There's no redo.
- **Follow a badger.** With the hand, tap one to see its name, its route and who it's backing up or being shoved along for, which is always its chain's leader. It gets a blue pin. A pink pin marks the one that has been trying longest, even while you follow it.
- **See whose chain it is.** A chain of pushes has a turquoise ribbon if anyone in it is backing up or asleep, from its leader to its last badger. The bright end is the leader's. A queue that's simply moving along has none.
- **Look around.** Scroll or pinch to zoom. To pan, use the hand, two fingers, the right button or the arrow keys.
- **Use only the keyboard.** I, J, K and L move a ring, and U and O move it up to the left and right. While you hold Shift it digs, or with the trowel (T) it marks or unmarks each passage that it goes through. F follows the badger nearest to it, and + and − zoom.
- **Pause, step, hurry, or start a new burrow.** `?` opens the help, which lists the keys only in a wide window. If your device asks for reduced motion, it opens paused.

A drag of the spade or the trowel ends when the help or a question opens, when its own button is no longer down, or when a key or a button moves the view. What it had done stays, as one stroke, and the rest of it neither digs, marks nor pans. The wheel doesn't end a drag. A press or a step of the ring that's made before a burrow is first drawn does nothing, and nor does the rest of that drag.

A tunnel or side room that lies beside a chamber has a wall of earth between them, unless it has a passage into it at that spot. Polish fades over some minutes once the reversing stops. The path across the meadow is one body wide too. In a window under 600 pixels wide, the tally leaves out its hint and its sum of straw while a notice shows.

## When a mark closes

A mark waits while any of these is true. Badgers take no notice of it.

| Closing it now | The reason shown |
|-|-|
| would leave an open spot with no way to the meadow | "That would cut off a tunnel." |
| would let one blocked spot part a chamber or haystack from another | "Chambers and haystacks need two ways in." |
| needs earth, and the heap is empty | "No earth on the heap." |
| would turn a badger's spot to earth, or a badger went through it in the latest beat | "A badger is in the way." |

Two sites are parted when there's no way from any spot of one to any spot of the other. So a tunnel that comes up under the middle of a haystack counts as a way in.

Whenever any mark can close, the oldest that can does so, until none can. That happens at once, even while paused. The page says how many are waiting, gives the oldest one's first reason, and has a button to clear them.

A spot with no passage left is earth again, without its polish or scent, and can be dug afresh. Where two open spots are left side by side, a wall of earth is drawn between them. By the next beat, every badger takes the best route that's left, and a dotted line shows it at once.

## What Undo takes back

A stroke is a tap, a whole drag or a step of the ring, with the spade or the trowel, or a press of "Clear marks". One that changed nothing doesn't count, and one that's made in the middle of a drag counts as part of that drag. Undo works with any tool in hand, paused or playing. During a drag, it ends the drag and takes it back, or if that drag has changed nothing, the stroke before. With nothing to undo, as in a new burrow, the button is disabled.

- Undoing the spade fills in the passages that it dug, and takes their barrows off the heap. Tunnels that it only ran along stay, unless it kept them from an earlier undo. A mark that could only close because of that digging is reopened, and waits again.
- Undoing the trowel removes the marks that it made, and reopens those that have closed, for a barrow each.
- Marks that a stroke removed come back, in their old order, and close if they now can.
- With no beat in between, the tunnels, the heap and the marks are just as they were before the stroke.
- Time doesn't go back. The badgers carry on with their errands, and lost polish stays lost.

Undo never buries a badger or overfills the heap, so after a beat, part of it may have to wait. A passage that a badger is in, or needs to get out by, stays open with a mark on it. If their earth leaves the heap no room, a passage that should reopen stays closed. The rest is done by itself, at the first beat that allows it.

An undo that's waiting outlasts later strokes, and the undoing of those. It leaves alone any passage that they dug, kept, marked, unmarked or cleared the mark from.

A drag of the spade, or a digging step of the ring, keeps any passage that it goes through and that an undo has yet to fill in, even with the heap full. That includes one by which it would have broken through at its end. The passage loses its cross, which makes a stroke even if nothing was dug. The spade leaves the trowel's marks alone. A drag that's drawn again from out in the earth doesn't keep the undone passages that led to its start.

A later stroke can leave it no safe way to finish, as when a new tunnel hangs from the undone one, or the trowel has used up its earth. Then it does what's safe, and what's left stays marked and gives its reason. If later digging has filled the heap, a passage that should reopen stays closed. It carries on once the tunnels allow, however much later that is.

## Limits

Nothing is saved, so a reload loses all that you've dug, filled in or marked. Once you've dug, the page asks before you start a new burrow or leave. Marks alone are lost without a question.

Holding N freezes the page, since each repeat lays out a burrow. A double click with the trowel can close two passages. A pinch digs if its second finger is late.

## The rules

Time passes in beats, two to a second. These rules are **proved** for every beat, whatever is dug, filled in or undone. They're about the spots and the counts, and not about the picture. Turning a tap, a drag or a key into digs and marks is only tested.

### Traffic

- Two badgers never share a spot, and never slip through each other by trading spots.
- In a beat, no badger appears or vanishes, and each stays put or goes through one passage.
- Every move belongs to one of that beat's chains of pushes, where a badger that just walks is a chain by itself. A chain happens only if its last badger has a free spot to go to. Then everyone in it moves up one spot, and otherwise they all stay put.
- A chain's leader is awake, and takes the next step of its route. It pushes only sleepers and those who set out later. A tie goes to the badger with the lower number.
- A badger is said to give way just when it's backing up or being shoved along in its sleep, and then to the leader of the chain that pushed it in the latest beat. That leader is awake, and nobody who's awake backs up for one that set out later. Putting the leader's name on the card is only tested.
- The chains that are picked for a ribbon are just those in which someone gives way. Drawing the ribbon is only tested.
- The badger that has tried longest leads the beat's first chain whenever it has a route and there's room, which means that a free spot can be reached from the one ahead without coming back through its own.
- Any other badger that's awake, and has a free spot next on its route, moves too, unless a chain with priority takes that spot. That it pushes whenever it could isn't claimed.

### Straw

- The straw at the sites and on the badgers' backs always adds up to 2,400. Nobody carries more than four straws.
- An errand ends when its badger stands on its site's floor, and no sooner. A badger only lies down where it has just delivered a load. Its nap ends on time, within 35 seconds, or when it's outside its chamber.
- A badger that comes empty-handed for straw takes four, or all the fresh straw that's there.
- A badger's load changes only on the floor of its errand's site, or as it wakes inside its chamber.
- Each site gains just what badgers put down there, and loses just what they pick up there.
- The tally's three counts are the straw in haystacks, on backs and in beds. "Loads a minute" is the number of loads that left a badger's back in a chamber, in the 120 beats up to the latest tenth beat.

### Digging, filling and polish

- The heap starts empty and holds 0 to 200 barrows, and that's exactly how many more passages there are than the burrow began with.
- Every badger stands on an open spot and glides only through an open passage, and every open spot has a way to the meadow. Whichever one spot is blocked, each chamber or haystack still has a way to each other. Those ways are checked as the burrow is laid out and before every closing. It's proved that the check is enough, and that digging and undoing can't spoil them.
- A dig adds its passage just when that's new, joins two neighboring spots of which one is open, and the heap has room. It goes both ways, and costs one barrow. Nothing else changes, until marks close.
- Apart from an undo, only marked passages close, each for one barrow, and never one that a badger went through in the latest beat. Closing them changes no badger's place, load or errand. That a mark does close as soon as it can, oldest first, is only tested.
- A spot loses all its polish when it's turned to earth, and closing takes none from any other.
- The path that's given for a badger's dotted line keeps to open passages, even between beats.
- At the first beat after the tunnels change, every route is the cheapest that there is, counting a toll for going against the stream. At other beats, only one site's routes are brought up to date. The size of the toll is only tested.
- A spot gains polish when a badger that's awake is pushed out of it, away from its goal, and at no other time. All polish fades a little at every tenth beat.

### Undo

Undo goes back to a record of the tunnels, the heap and the marks. A record is made just before each stroke that changes something, and once for a whole drag. That timing is only tested.

- Up to 20 records are kept, and only the oldest is forgotten. Each press uses up the latest. With none, a press changes no passage, badger or mark.
- An undo never changes the beat, or any badger's place, load or errand, and no wall gains polish by it.
- If no beat has passed since the record was made, the tunnels, the heap and the marks go back to it exactly.
- After a beat, a try at going back picks some tunnels and marks to aim for. It gets there unless that would overfill the heap, or leave a badger in the earth or gliding through it. Then just those tunnels are open, less any marked ones that have closed. That it picks the record, but for what later strokes did, is only tested.
- No try closes a passage that's open and unmarked in the record, unless a later stroke has touched it. Nor does it close one that a later stroke has touched, unless that has a mark. Noting which passages a stroke touched, and carrying that over when it's undone, is only tested.
- The rest of an undo after a beat is only tested: that it's tried at the press and again at each beat that could help, what's open while it waits, and which marks there are afterward.

### Panics

- A dig, a closing, or a tap or a drag of the spade or the trowel never panics. Nor does an undo, a beat, or the gliding between beats, unless a count passes 2^56 or the search for a chain runs out of stack. A test makes the longest chain, of all 240 badgers.
- A beat always comes to an end, and so do closing the marks and going back to a record.
- None of that covers laying out a new burrow, drawing, the keyboard's ring, the page's own handlers or running out of memory. Nor is it proved that the spade's and the clock's loops end, since they count in floats.

### What isn't proved

This is **checked at run time**, as each burrow is laid out, and the proofs rely on it: every site has a floor, the meadow's path has a start, and wherever a badger stands there's a chamber and a haystack somewhere else.

These are **only tested**, on a few burrows:

- The badger that has tried longest always does have a route and room, and so moves at every beat. No errand takes 500 beats. Both are also tried while someone digs and fills in at random, though a poor burrow may make errands longer. With the whole burrow marked, the eldest still moves at every beat, and loads arrive in every minute.
- A new burrow has 240 badgers, and an untouched one plays as it did before there was a heap.
- A burrow in which Undo is never pressed plays as it did before there was one, through 300 random strokes.
- An undo that has to wait does finish, whatever strokes and undos come between, unless that wouldn't be safe. What's dug or kept stays until it's undone or marked. A plain model of what the strokes asked for gives the same answers.
- Undoing every stroke leads back to the burrow as it was, walls and all.
- Nothing that's begun before a new burrow is drawn digs or marks it, and a drag that has ended does no more. The scripts in test/ send Chromium raw events for these.
- A mark waits for just the reasons in the table, and the page gives the first. A plain model, which floods the burrow for each spot that could be blocked, gives the same answers.
- The trowel picks the passage under a tap and those along a drag, and the keyboard can mark any of them. The spade's outline is what a tap then digs.
- The straw keeps going round, and doesn't pile up in one place or drain out of the haystacks. That covers which errand comes next, and how bedding goes musty.
- A pushed badger takes a side room when it comes to one.
- Digging beside polished walls gets more straw delivered, with less reversing.
- Badgers' middles keep apart as they glide between spots, though a nose may overlap a tail at a sharp turn.
- A ribbon is unbroken, even over straw, and is brightest at its leader's end, by day and by night. It fades in and out in about half a beat, and keeps off the walls at any pace.
- A side room is drawn with a wall between it and any other tunnel, unless that's by a chamber or leads straight to the room's own door.
- A chamber is drawn open only at its doors, whatever is dug round it.
- A closed passage has earth across it, even at a chamber's door, and no ribbon or badger is left in it.
- The picture has the badgers, their loads, the tunnels, beds, polish, ribbons, marks, mound and pins where they belong, and the page's words and numbers match the colony.

The page has only been run on Chromium's software GPU, so its frame rate on a real one hasn't been measured. Apart from drawing, a beat there took about 2 ms with the whole burrow marked, and a closing about 0.3 ms. Undoing a drag of 200 passages took 7 ms, or up to 45 with badgers in them. Each beat then took 20 to 60 ms until they had left. One that can't finish costs nothing more until the tunnels change.

## The code

It's all in site/src. rules/ is the colony, with no drawing in it: start with crowd.stet, which alone can move a badger, and traffic.stet, which finds the chains. The rules of a whole beat are the claims on `Colony.step`, in terms that right_of_way.stet and ledger.stet define. ways.stet says what makes a burrow sound, tour.stet checks it, marks.stet picks which passage closes next, snapshot.stet is what Undo goes back to, and undo.stet fits that round later strokes. scene/ has a file for each thing that's drawn. world.stet joins the two, history.stet keeps its strokes, and the other files are the page.

The page uses Stet's look, icons, dialog, tooltips, shortcuts and gestures, and the zoom rules and buttons of extra/zoomable. It leaves out the `Zoomable` frame, since a drag here has to dig, and the canvas is redrawn at each scale and not enlarged. The notices about the heap and the marks aren't toasts, since each has to stay, and change, for as long as it's true.
