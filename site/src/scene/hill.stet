// What lies behind the tunnels: the sky, the meadow and its mound, and the earth with its finds.
import graphics { RenderPass }
import ../rules/colony { Barrows }
import ../rules/grid { Spot }
import ../rules/tunnels { Tunnels }
import ./earth
import ./finds
import ./heap
import ./meadow { Meadow }
import ./sky { Sky }
import ./strokes

// There's a find at each of the `buried` spots.
pub type Hill { meadow: Meadow, pub readonly buried: List<Spot> }

pub fn Hill.new(seed: Int, tunnels: Tunnels) -> Hill {
  Hill { meadow: Meadow(seed), buried: finds.hiding_places(tunnels) }
}

pub fn Hill.draw(self, edit pass: RenderPass, barrows: Barrows, sky: Sky, blur: F32) {
  sky.draw(edit pass, blur)
  strokes.draw(edit pass, heap.mound(barrows, sky) + @meadow.under(sky), blur)
  earth.draw(edit pass, sky, blur)
  strokes.draw(edit pass, @meadow.roots_under(sky), blur)
  strokes.draw(edit pass, @buried.flat_map(spot => finds.at(spot, sky)), blur)
}
