// A card about the badger that's being followed, or else the one that has priority.
import ./play
import ./report

pub view Card() {
  live is_following = play.world.followed is not none
  live subject = play.world.followed else play.world.burrow.colony.eldest()

  if @subject is some(badger) {
    <aside class="badger panel" class.followed={@is_following}>
      <h2>{report.name_of(badger)}</h2>
      <button
        class="small"
        on.click={play.steer(() => play.follow(if @is_following { none } else { badger }))}
      >
        if @is_following { "Let go" } else { "Follow" }
      </button>
      <p>{report.describe(play.world.burrow.colony, badger)}</p>
    </aside>
  }
}
