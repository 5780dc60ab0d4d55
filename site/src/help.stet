// What the colors mean, and how to play.
import widgets/dialog { Dialog }
import ./burrow/burrow { most_strokes }
import ./rules/colony { full_heap }

pub view Help(children: view(), on.close) {
  <Dialog class="help" aria-label="How it works" on.close={on.close()}>
    <h2 tabindex="-1" autofocus>"How it works"</h2>
    <p>
      "No two badgers can pass in a tunnel. Whoever has been trying longest pushes the others back, "
      "as long as the last of them has somewhere to go."
    </p>
    <ul class="legend">
      <li class="eldest">"A pink pin marks the badger that has been trying longest."</li>
      <li class="chain">
        "A turquoise ribbon joins a chain of pushes if anyone in it is backing up or asleep. "
        "Its bright end is the leader, who is pushing the rest."
      </li>
      <li class="polish">"Walls shine where badgers often have to reverse."</li>
      <li class="marked">"A red cross marks a passage that's waiting to be filled in."</li>
      <li class="fresh">"Golden straw is on its way to a bed."</li>
      <li class="musty">"Green straw has been slept on, and is going up to air."</li>
    </ul>
    <p>
      "With the spade, tap to dig a side room or drag to dig a loop. With the hand, drag to look "
      "around or tap a badger to follow it. Scroll or pinch to zoom."
    </p>
    <p>
      "Each passage that you dig puts a barrow on the spoil heap, which holds {full_heap}. Filling "
      "one in takes a barrow off, so you can move earth to where it does most good."
    </p>
    <p>
      "With the trowel, tap a passage to mark or unmark it, or drag along several. Marks close "
      "oldest first. One waits while closing it would cut off a tunnel or leave a chamber or "
      "haystack with one way in, while the heap is empty, or while a badger is in the way."
    </p>
    <p>
      "Undo takes back your latest tap, drag, step of the ring or press of “Clear marks”, and each "
      "further press goes one further back, up to {most_strokes}. There's no redo, and time doesn't "
      "go back. If a badger has moved into what you dug, that part is marked, and is filled in once "
      "it has left, unless you go through it with the spade again."
    </p>
    <p class="wide-only">
      "By keyboard, I, J, K and L move a ring, and U and O move it up to the left and right. Hold "
      "Shift to dig as it goes, or with the trowel to mark or unmark. F follows the badger nearest "
      "to it. The arrows pan, and + and − zoom."
    </p>
    children()
    <button class="primary" on.click={on.close()}>"Back to the burrow"</button>
  </Dialog>
}
