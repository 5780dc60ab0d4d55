// Says what's holding up the spade.
import ./play

pub view Notices() {
  <div class="notices" role="status">
    if play.burrow.colony.is_heap_full() {
      <p class="panel">"The heap is full. Fill something in to dig more."</p>
    }
  </div>
}
