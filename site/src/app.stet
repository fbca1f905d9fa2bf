import widgets/tooltips
import ./caption { Caption }
import ./inspector { Inspector }
import ./panels
import ./stage { Stage }

view Page() {
  <main class="light">
    <div class="field">
      <panels.Gauges/>
      <Stage/>
      <Caption/>
    </div>
    <aside>
      <hgroup>
        <h1>"The Aphid Dairy"</h1>
        <p>
          "Store all the honeydew you can by fall. The ants take no orders. They only follow scent."
        </p>
      </hgroup>
      <panels.Controls/>
      <panels.Census/>
      <Inspector/>
      <panels.Legend/>
    </aside>
    <tooltips.Tooltips/>
  </main>
}
