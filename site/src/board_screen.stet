// The first screen, which shows the river.
import ../../src/stretches
import ./layout { Shell }
import ./river_map { RiverMap }

view BoardScreen() at "/" in Shell {
  live river = await Server.stretches.whole_river()

  <h1>"The river"</h1>
  <div class="with-map"><RiverMap river={@river} tones={Map()}/></div>
}
