// Says what's holding up the spade or the trowel.
import ./play
import ./report

pub view Notices() {
  live waiting = play.world.burrow.marks.waiting.size
  live holdup = report.holdup(play.world.burrow.marks, play.world.burrow.colony)

  <div class="notices" role="status">
    if play.world.burrow.colony.is_heap_full() {
      <div class="panel"><p>"The heap is full. Fill something in to dig more."</p></div>
    }
    if @holdup is some(reason) {
      <div class="panel">
        <p class="count">"{@waiting.with_commas()} waiting"</p>
        <p>{reason}</p>
        <button class="small" on.click={play.clear_marks()}>"Clear marks"</button>
      </div>
    }
  </div>
}
