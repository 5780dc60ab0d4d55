# No Room to Pass

A hill is cut open to show an old burrow, where 240 badgers haul bedding through tunnels one body wide. Fresh straw goes to distant chambers, gets slept on, and is carried back up to the haystacks to air. Nobody can pass, so whoever has been trying longest pushes the others back until they find a side room. The walls take on a shine wherever that keeps happening, which shows you where to dig.

    stet run     # serves it at http://127.0.0.1:8080, for a browser that has WebGPU
    stet prove   # proves the claims
    stet test    # runs the tests, some of them in Chromium

## What you can do

- **Dig.** Tap for a side room, or drag for a loop. Badgers avoid walking against the stream, so a loop can become two lanes. The tally shows whether more straw is getting through.
- **Follow a badger.** With the hand, tap one to see its name, its route and who it's backing up for. A pink pin marks the one that has been trying longest, and a turquoise ribbon is a chain of pushes.
- **Look around.** Scroll or pinch to zoom. To pan, use the hand, two fingers, the right button or the arrow keys.
- **Pause, step, hurry, or start a new burrow.** `?` lists the keys. If your device asks for reduced motion, it opens paused.

Nothing can be filled in again, and nothing is saved. Polish fades over some minutes once the reversing stops. The path across the meadow is one body wide too.

## The rules

Time passes in beats, two to a second. These rules are **proved**, whatever is dug. They're about the spots and the counts in site/src/rules, and not about the picture.

- Two badgers never share a spot, and never slip through each other by trading spots.
- In a beat, no badger appears or vanishes, and each stays put or goes through one passage.
- A chain of pushes happens only if its last badger has a free spot to go to. Then everyone in it moves up one spot, and nobody else moves. Otherwise they all stay put. Finding the chains is only tested.
- The straw at the sites and on the badgers' backs always adds up to 2,400, and so do the three counts that are worked out for the tally.
- The pecking order has every badger that's awake, sorted by how long each has been trying. That pushes obey it is only tested.
- Each dig adds at most one passage, which joins two neighboring spots both ways. It closes none, and moves no badger or straw.
- A step adds polish only if it's a reversal, and only at the spot that was left. Telling which steps are reversals is only tested.

These are **only tested**, on a few burrows:

- The badger that has tried longest moves at every beat, nobody who's awake is pushed by a chain that a later starter leads, and no errand takes 500 beats. That's also tried while someone digs at random.
- No single spot cuts a chamber off in a new burrow, and the straw doesn't pile up in one place.
- Digging beside polished walls gets more straw delivered, with less reversing.
- Badgers' middles keep apart as they glide between spots, though a nose may overlap a tail at a sharp turn.
- The picture has the badgers, their loads, the tunnels, beds, polish, ribbons and pins where they belong, and the page's words and numbers match the colony.

It isn't proved that the code never panics. The page has only been run on Chromium's software GPU, so its frame rate on a real one hasn't been measured.

## The code

It's all in site/src. rules/ is the colony, with no drawing in it: start with crowd.stet, which alone can move a badger, and traffic.stet, which finds the chains. scene/ has a file for each thing that's drawn. world.stet joins the two, and the other files are the page.

The page uses Stet's look, icons, dialog, tooltips, shortcuts and gestures, and the zoom rules and buttons of extra/zoomable. It leaves out the `Zoomable` frame, since a drag here has to dig, and the canvas is redrawn at each scale and not enlarged.
