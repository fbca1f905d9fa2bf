import widgets/dialog
import widgets/tooltips
import ./caption { Caption }
import ./hand
import ./harvest { Harvest }
import ./inspector { Inspector }
import ./keys
import ./panels
import ./play
import ./rules/game
import ./stage { Stage }

// A move is made only through the functions for the pointer, the keys and the buttons. Who calls
// those isn't checked.
claim never uses game.Game.dab except [hand.press, hand.move, keys.press]
claim never uses game.Game.lay_trail except [hand.press, hand.release, keys.press]
claim never uses game.Game.lay_alarm except [panels.press_guard, keys.press]

view Page() {
  <main class="light" on.keydown={keys.press(event)}>
    <div class="field">
      <panels.Gauges/>
      <Stage/>
      <Caption/>
    </div>
    <aside>
      <hgroup>
        <h1>"The Aphid Dairy"</h1>
        <p>
          "Store all the honeydew you can by fall. The ants take no orders. They only follow scent."
        </p>
      </hgroup>
      <panels.Controls/>
      <panels.Census/>
      <Inspector/>
      <panels.Legend/>
      <keys.KeyList/>
      <p id="plant" class="muted">
        "Plant {play.season.seed}"
        if play.best is some(best) { " · your best is {best}" }
      </p>
    </aside>
    if play.phase == :report_open { <Harvest on.close={play.toggle()}/> }
    <dialog.ConfirmDialog/>
    <tooltips.Tooltips/>
  </main>
}
