// The panel about the shoot that the player is looking at.
import ./hand
import ./play
import ./rules/calendar { second }
import ./rules/plant { full_vigor }
import ./rules/sap { thirst }
import ./rules/tree { ShootId, trunk }

// Sap is given as the number of aphids that it would feed.
fn in_aphids(sap: Int) -> Text { (F64(sap) / F64(thirst)).to_fixed(1) }

pub view Inspector() {
  <section class="inspector">
    if hand.focus is some(shoot) { <Facts id={shoot}/> } else { <Moves/> }
  </section>
}

view Facts(id: ShootId) {
  live shoot = play.season.field.plant.shoots[id]
  live flow = play.season.field.flows()[id]
  live kind = if id == trunk {
    "trunk"
  } else if play.season.field.plant.is_tip(id) {
    "tip"
  } else {
    "stem"
  }

  <h2>"{@shoot.stage().title} {@kind}"</h2>
  <dl class="facts">
    <dt>"Aphids here"</dt>
    <dd>{play.season.field.herds[id].size()}</dd>
    <dt>"Sap arriving"</dt>
    <dd>{in_aphids(@flow.arriving)}</dd>
    <dt>"Sap left above them"</dt>
    <dd class.danger={plant.is_overgrazed(@flow)}>{in_aphids(@flow.left())}</dd>
    <dt>"Health"</dt>
    <dd>"{100 * @shoot.vigor / full_vigor}%"</dd>
    <dt>"Guards here"</dt>
    <dd>{play.season.colony.guards_on(id)}</dd>
    <dt>"Seconds of alarm left"</dt>
    <dd>{Int(play.season.field.scents[id].alarm).ceil_div(second)}</dd>
    if id != trunk {
      <dt>"Ants that turn this way"</dt>
      <dd>"{play.season.field.percent_share(id)}%"</dd>
    }
  </dl>
  <small>
    "An aphid drinks 1.0. With less than {in_aphids(plant.shoot_need)} left, a shoot starts to wilt."
  </small>
}

view Moves() {
  <h2>"Your three moves"</h2>
  <p>
    <b class="dab">"Dab."</b>
    " Click a ring, or sweep up a whole route, to draw ants that way. An ant that finds a drop adds scent of its own."
  </p>
  <p>
    <b class="carry">"Carry."</b>
    " Drag from a herd to another shoot. For two dabs, ants that come by will take up to three aphids along the trail."
  </p>
  <p>
    <b class="guard">"Guard."</b>
    " Pick a herd and press Guard. For three dabs, orange alarm has up to three ants there fend off ladybugs for 20 seconds."
  </p>
}
