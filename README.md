# No Room to Pass

This is a toy for anyone who enjoys watching a sliding puzzle solve itself. A hill is cut open to show an old burrow, where 240 badgers haul bedding through tunnels one body wide. Nobody can pass, so whoever has been trying longest pushes the others back until they find a side room. The walls take on a shine wherever that keeps happening. You dig passing places there, and see whether more straw gets through.

## Running it

    stet run     # serves it at http://127.0.0.1:8080, for a browser that has WebGPU
    stet prove   # proves the claims
    stet test    # runs the tests, some of them in Chromium. Add --scripts for those in test/

### A first game

1. Press P to pause. If your device asks for reduced motion, the page is paused already.
2. You begin with the spade. Tap a tunnel whose walls shine, and it gets a side room. The tally at the top now says "Spoil heap: 1 of 200".
3. Press T for the trowel, and tap your new room. It's filled in, and the heap is back at 0.
4. Press Z to undo that. The room is open again, and the heap is at 1.
5. Press D for the spade, and drag from one tunnel through the earth to another, to make a loop.
6. Press P to play on, and watch the tally's "loads a minute" as you dig more.

### The controls

| To | Use |
|-|-|
| Take up the spade, the trowel or the hand | D, T or M, or their buttons |
| Undo | Z, Ctrl+Z, ⌘Z or its button |
| Pause, take one step, hurry or start a new burrow | P, S, H or N, or their buttons |
| Zoom | The wheel, a pinch, or + and − |
| Pan | The arrow keys, two fingers, or a drag with the hand, the right button or Shift, or from the sky |
| Follow a badger | A tap on it with the hand, or F for the one nearest the ring |
| Move the keyboard's ring | I, J, K and L, or U and O to go up to the left and right |
| Dig as the ring moves, or mark and unmark if you hold the trowel | Shift |
| Open the help, which lists the keys only in a wide window | ? |

## The rules

The burrow is made of spots, and a passage joins two neighboring spots. The chambers and the haystacks are its sites. Time passes in beats, two to a second.

### Traffic

The path across the meadow is one body wide too. A pushed badger takes a side room when it comes to one. Badgers avoid walking against the stream, so a loop can become two lanes.

- Two badgers never share a spot or slip through each other. In a beat, each stays put or goes through one passage, and none appears or vanishes.
- Every move belongs to a chain of pushes, and a badger that just walks is a chain by itself. A chain happens only if its last badger has a free spot to go to. Then everyone in it moves up one spot, and otherwise they all stay put.
- A chain's leader is awake, and takes the next step of its route. It pushes only sleepers and those who set out later. A tie goes to the badger with the lower number.
- The badger that has tried longest leads the first chain whenever it has a route and room. It has room if a free spot can be reached from the one ahead without coming back through its own.
- Any other badger that's awake, and has a free spot next on its route, moves too, unless a chain with priority takes that spot.
- A badger gives way just when it's backing up or being shoved along in its sleep, and it gives way to its chain's leader.
- At the first beat after the tunnels change, every route is the cheapest that there is, counting a toll for going against the stream. At other beats, only one site's routes are brought up to date.
- A spot gains polish just when a badger that's awake is pushed out of it, away from its goal. All polish fades a little at every tenth beat.

### Straw

Fresh straw goes to distant chambers, gets slept on, and is carried back up to the haystacks to air.

- The straw always adds up to 2,400. Each site gains just what badgers put down there, and loses just what they pick up.
- A badger that comes empty-handed for straw takes four, or all the fresh straw that's there. Nobody carries more.
- An errand ends when its badger stands on its site's floor, and no sooner. A load changes only there, or as its badger wakes inside its chamber.
- A badger only lies down where it has just delivered a load. Its nap ends on time, within 35 seconds, or when it's outside its chamber.
- The tally counts the straw in haystacks, on backs and in beds. "Loads a minute" counts the loads that left a badger's back in a chamber, in the 120 beats up to the latest tenth beat.

### Digging

A tap of the spade in a tunnel digs a side room, and one in the earth digs to there from the nearest tunnel. An outline shows what a tap would dig. A drag digs along its way, and a long one that stops just short of another tunnel breaks through to it.

Each new passage puts a barrow on the spoil heap, which starts empty and holds 200. While it's full nothing is dug, and a drag that fills it digs no further.

### Filling in

The trowel marks passages, old or new, with a red cross. A tap marks or unmarks one, and a drag marks those that it runs along. The meadow's path and the inside of a chamber can't be marked. Badgers take no notice of marks, and the spade leaves the trowel's alone.

Whenever any mark can close, the oldest that can does so, even while paused, and takes a barrow off the heap. A mark waits while any of these is true.

| Closing it now | The reason shown |
|-|-|
| would leave an open spot with no way to the meadow | "That would cut off a tunnel." |
| would let one blocked spot part a chamber or haystack from another | "Chambers and haystacks need two ways in." |
| needs earth, and the heap is empty | "No earth on the heap." |
| would turn a badger's spot to earth, or a badger went through it in the latest beat | "A badger is in the way." |

Two sites are parted when there's no way from any spot of one to any spot of the other, so a tunnel under the middle of a haystack counts as a way in. The page says how many marks are waiting, gives the oldest one's first reason, and has a button to clear them.

A spot with no passage left is earth again, and loses its polish and the scent that shows which way the stream runs. It can be dug afresh.

### When a drag ends

A drag of the spade or the trowel ends when the help or a question opens, when its own button is no longer down, or when a key or a button moves the view. What it had done stays, and the rest of it neither digs, marks nor pans. The wheel doesn't end a drag.

A press or a step of the ring that's made before a burrow is first drawn does nothing, and nor does the rest of that drag.

### Undo

Each press takes back one stroke, up to 20, with any tool in hand and whether paused or playing. There's no redo, and the button is disabled when there's nothing to undo.

A stroke is a tap or a whole drag of the spade or the trowel, a step of the ring with Shift held, or a press of "Clear marks". One that changed nothing doesn't count. Once a drag has changed something, any other stroke is part of it until it ends. A press during a drag ends it and takes it back, or takes back the stroke before if the drag has changed nothing.

The tunnels, the heap and the marks go back to how they were before the stroke, and with no beat in between they do so exactly. So a passage that closed because of the stroke reopens, with any mark that it had before. Marks that the stroke removed come back in their old order, and close if they now can. Time doesn't go back: the badgers carry on, and lost polish stays lost.

After a beat, part of an undo may have to wait, since it never buries a badger or overfills the heap. A passage that a badger is in, or needs to get out by, stays open with a mark on it. One that should reopen stays closed while the heap has no room. The rest is done at the first beat that allows it.

- A waiting undo outlasts later strokes, and the undoing of those. It leaves alone any passage that they dug, kept, marked, unmarked or cleared the mark from.
- A drag of the spade or a digging step of the ring keeps any passage that it goes through and that an undo has yet to fill in, even with the heap full. That includes one by which the drag would have broken through at its end. The passage loses its cross, which makes a stroke even if nothing was dug.
- A drag that's drawn again from out in the earth doesn't keep the undone passages that led to its start.
- A later stroke can leave an undo no safe way to finish, as when a new tunnel hangs from the undone one, or the trowel has used up its earth. Then it does what's safe, and what's left stays marked and gives its reason. It carries on once the tunnels allow, however much later that is.

### What the page shows

- A pink pin marks the badger that has been trying longest. One that you follow gets a blue pin too, and a card with its name and whom it's giving way to. A dotted line shows a pinned badger's route, and goes round a closed passage at once.
- A chain has a turquoise ribbon just if someone in it gives way. The ribbon runs from its leader to its last badger, and is brightest at the leader's end. It fades in and out in about half a beat, and keeps off the walls and out of closed passages.
- A wall of earth is drawn where filling in leaves two open spots side by side, and between a chamber and any spot beside it that has no passage into it. A side room is walled off from other tunnels too, but for those by a chamber or that lead straight to its door.
- A mound on the meadow shows the heap. In a wide window, the tally has a bar of where the straw is, and each count has its part's color. Under 600 pixels wide, it leaves out its hint and its sum of straw while a notice shows.

### Limits

- Nothing is saved. Once you've dug, even if you've undone it, the page asks before you start a new burrow or leave. Marks alone are lost without a question.
- Holding N freezes the page, since each repeat lays out another burrow.
- A double click with the trowel can close two passages.
- A pinch digs if its second finger is late.
- If the mouse is pressed on a panel and let go over the hill while a finger is dragging the spade, the spade digs to the mouse.
- The page has only been run on Chromium's software GPU, so its frame rate on a real one is unknown. Apart from drawing, a beat there takes about 2 ms, or 20 to 60 while an undo of 200 passages waits for badgers.

## What's proved, and what's only tested

The proofs hold for every beat, whatever is dug, filled in or undone. They're about the spots and the counts, and not about the picture or the page. These things are **proved**.

- Every rule in the lists under Traffic and Straw holds, though the size of the toll is only tested. It isn't claimed that every badger pushes whenever it could.
- No badger stands in the earth or glides through it, every open spot has a way to the meadow, and no one blocked spot parts two sites. Those ways are checked as the burrow is laid out and before every closing. It's proved that the check is enough, and that digging and undoing can't spoil them.
- The heap keeps within its limits, and has exactly a barrow for each passage more than the burrow began with. A dig adds its passage just when that's new, opens off the burrow and fits on the heap.
- Apart from an undo, only marked passages close, and never one that a badger has just gone through. Digging, closing and undoing change no badger's place, load or errand, and add no polish. A closing takes polish from just the spots that turn to earth.
- The right chains are picked for ribbons, and a dotted line's path keeps to open passages.
- Undo forgets only its oldest record, goes back to the latest, and does so exactly if there has been no beat since. With no record, it changes nothing.
- Each try at a waiting undo reaches the tunnels that it makes for, less any marked ones that close, unless a badger or the heap's limit is in the way. It closes nothing that a later stroke has touched and left unmarked, nor anything else that's open and unmarked in its record.
- A dig, a closing, a tap or a tool's drag never panics. Nor does an undo, a beat or the gliding between beats, unless a count passes 2^56 or the search for a chain runs out of stack. This doesn't cover laying out a burrow, drawing, the ring, the page's own handlers or running out of memory.
- A beat always ends, and so do closing the marks and an undo. That isn't proved of the spade's and the clock's loops, which count in floats.

The proofs rely on a **check at run time**, as each burrow is laid out, that every site has a floor, the meadow's path has a start, and wherever a badger stands there's a chamber and a haystack somewhere else.

All the other rules are **only tested**, on a few burrows. That takes in how taps, drags and keys become digs and marks, and all that the page draws and says. It also takes in why and when a mark closes, when Undo makes its record, which passages a stroke counts as touching, what a waiting undo makes for, and that it does finish. Plain models check the marks and the waiting undo. The tests find these things too.

- The eldest badger always has a route and room, and no errand takes 500 beats, even while someone digs and fills in at random. With the whole burrow marked, errands may be longer, but loads arrive in every minute.
- The straw keeps going round, and doesn't pile up in one place. Digging beside polished walls gets more of it delivered, with less reversing.
- A chain of all 240 badgers doesn't run out of stack.
- Badgers' middles keep apart as they glide, though a nose may overlap a tail at a sharp turn.

## Where to start in the code

It's all in site/src.

| For | Start with |
|-|-|
| The colony, in rules/ | crowd.stet alone can move a badger, and traffic.stet finds the chains. The rules of a whole beat are the claims on `Colony.step`, in terms that right_of_way.stet and ledger.stet define. |
| Which passages may close | rules/marks.stet picks the next. ways.stet says what makes a burrow sound, and tour.stet checks it. |
| What the viewer has done, in burrow/ | burrow.stet digs and marks. undo.stet tells all that a press of Undo does, and rewind.stet has the details of one that waits. |
| The tools, in toolbox/ | The spade, the trowel, the hand and the ring have a file each. tool.stet hands them a tap, and drag.stet holds a drag. |
| The picture | scene/ has a file for each thing that's drawn, and drawing.stet puts them in order. world.stet joins them to the burrow, and runs the clock. |
| The page | app.stet lays it out, play.stet holds its state and hears the pointer, and controls.stet has the buttons and keys. |

The tests of x.stet are beside it in x.tests. Those that play a tool, Undo or the picture on the page are in x_page.tests, and are slow. The files whose names end in helpers.tests hold no tests.

The page uses Stet's look, icons, dialog, tooltips, shortcuts and gestures, and the zoom rules and buttons of extra/zoomable. It leaves out the `Zoomable` frame, since a drag here has to dig, and the canvas is redrawn at each scale and not enlarged. The notices about the heap and the marks aren't toasts, since each has to stay, and change, for as long as it's true.
