// A ribbon of light runs through each chain of pushes, so that the viewer can see who is giving
// way.
import shading { exp, mix, srgb }
import ../rules/colony { Colony }
import ./poses { Pose }
import ./strokes { Stroke }

const ribbon = srgb(0x2fe0d0)

// Who last pushed a badger back. The `strength` fades once that has stopped.
data Shove { pusher: Size = 0, strength: F32 = 0 }

pub type Pushes { shoves: List<Shove> }

pub fn Pushes.new(colony: Colony) -> Pushes {
  var pushes = Pushes { shoves: List.filled(colony.crowd.strides.size, Shove {}) }
  pushes.follow(colony, 10)
  pushes
}

pub spec fn Pushes.badger_count(self) -> Int { @shoves.size }

pub fn Pushes.follow(edit self, colony: Colony, beats: F32) {
  for badger, edit shove in @shoves {
    pusher = colony.pusher_of(badger)
    shove.pusher = pusher else shove.pusher
    shove.strength = mix(shove.strength, if pusher is none { 0 } else { 1 }, 1 - exp(-beats * 6))
  }
}

pub fn Pushes.ribbons(self, poses: [Pose]) -> List<Stroke> {
  var ribbons = List<Stroke>()
  for badger, shove in @shoves {
    if shove.strength < 0.03 { continue }
    color = ribbon.with_alpha(shove.strength * 0.42)
    (from, to) = (poses[shove.pusher].at, poses[badger].at)
    ribbons.push(Stroke { from, to, radius: 0.27, softness: 0.25, color })
  }

  ribbons
}
