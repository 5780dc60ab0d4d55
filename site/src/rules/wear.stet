// What traffic leaves behind. Rumps polish the walls where badgers have to reverse, and scent tells
// them which way a passage has lately been used, so that a loop can become two one-way lanes.
import ./counting { count_up }
import ./grid { Spot, spot_count }

// What one reversal adds to a spot's polish, and one step to a passage's scent.
pub const rub = 1000
const whiff = 100

// A smaller number sorts the whole burrow into one-way streets, where nobody has to give way.
const scent_per_toll = 80

pub type Wear { pub readonly polish: List<Size>, scents: Map<Int, Size> = Map() }
  where polish.size == spot_count

pub fn Wear.new() -> Wear { Wear { polish: List.filled(spot_count, 0) } }

// Each direction through a passage has its own scent.
fn scent_key(from: Spot, to: Spot) -> Int { from * spot_count + to }

pub fn Wear.tread(edit self, from: Spot, to: Spot, is_reversing: Bool) {
  // Only reversing polishes a wall, and only where it happens.
  claim every spot, before in old @polish {
    @polish[spot] == (if is_reversing and spot == from { before + rub } else { before })
  }

  if is_reversing {
    count_up(edit @polish[from], rub)
  } else {
    count_up(edit @scents.get_or_insert(scent_key(from, to), 0), whiff)
  }
}

// A passage that's filled in keeps no scent, in case it's dug afresh.
pub fn Wear.lose_scent(edit self, a: Spot, b: Spot) {
  claim @polish == old @polish

  _ = @scents.swap_remove(scent_key(a, b))
  _ = @scents.swap_remove(scent_key(b, a))
}

pub fn Wear.lose_polish(edit self, spot: Spot) { @polish[spot] = 0 }

// The extra cost of going against the stream.
pub fn Wear.toll(self, from: Spot, to: Spot) -> Int {
  (@scents.get(scent_key(to, from)) else 0) / scent_per_toll
}

// A fade takes some of any polish, and at most about a tenth.
pub spec fn has_faded(before: Int, after: Int) -> Bool {
  before * 9 / 10 <= after <= max(before - 1, 0)
}

// Polish lasts much longer than scent. Half of it is gone after about 35 calls.
pub fn Wear.fade(edit self) {
  claim every spot, before in old @polish { has_faded(before, @polish[spot]) }

  for edit polish in @polish { polish -= polish.ceil_div(50) }
  for _, edit scent in @scents { scent -= scent.ceil_div(12) }
}
