// The figures and the buttons round the canvas.
import icons { Icon }
import widgets/dialog
import ./hand
import ./play
import ./rules/calendar
import ./rules/game { dab_cost, full_gland }
import ./rules/herd
import ./rules/plant { Stage }
import ./sound

pub view Gauges() {
  <div class="gauges">
    <p class="gauge store">
      <span class="swatch drop"></span>
      <b id="stored">{play.season.colony.stored}</b>
      <small>"stored"</small>
    </p>
    <p class="gauge metered">
      <span id="date">{calendar.date(play.season.tick)}</span>
      <Meter label="Season gone" kind="season" value={play.season.tick} most={calendar.season}/>
    </p>
    <p class="gauge metered">
      <span id="dabs">{(play.season.gland / dab_cost).with_noun("dab", "dabs")}</span>
      <Meter label="Scent left" kind="gland" value={play.season.gland} most={full_gland}/>
    </p>
  </div>
}

view Meter(label: Str, kind: Literal, value: Int, most: Int) {
  live percent = 100 * value / most

  <span class="meter {kind}" role="meter" aria-label={label} aria-valuenow={@percent}>
    <span style.width="{@percent}%"></span>
  </span>
}

pub view Controls() {
  <div class="row controls">
    <button class="primary" on.click={play.toggle()}>
      <Icon name={if play.phase == :running { icons.pause } else { icons.play }}/>
      match play.phase {
        :running => "Pause"
        :paused => "Resume"
        :waiting => "Start"
        :report_open | :report_closed => "Harvest"
      }
    </button>
    <button class="guard" on.click={press_guard()}>"Guard"</button>
    <Tool label="Double speed" aria-pressed={play.is_fast} on.click={play.toggle_speed()}>
      <Icon name={icons.fast_forward}/>
    </Tool>
    <Tool label="Sound" aria-pressed={sound.is_on} on.click={sound.toggle()}>
      <Icon name={if sound.is_on { icons.volume_2 } else { icons.volume_x }}/>
    </Tool>
    <Tool label="New plant" on.click={await abandon()}><Icon name={icons.sprout}/></Tool>
  </div>
}

// The button takes only a picked herd, since a finger leaves the focus on whatever it last touched.
pub fn press_guard() { hand.guard(none) }

fn abandon() {
  if play.phase == :running { play.toggle() }
  if play.phase == :paused {
    is_sure = await dialog.confirm(
      "Give up this season?",
      detail: "What you've stored so far won't count.",
      accept: "Give it up",
      decline: "Keep it",
    )
    if not is_sure { return }
  }

  play.begin_another()
}

view Tool(label: Str, children: view(), ...button) {
  <button class="icon" aria-label={label} data-tip={label} ...>children()</button>
}

pub view Census() {
  <dl class="census">
    <div><dt>"Workers"</dt><dd>{play.season.colony.ants.size}</dd></div>
    <div><dt>"Guards"</dt><dd>{play.season.colony.guard_count()}</dd></div>
    <div><dt>"Aphids"</dt><dd>{play.season.aphid_count()}</dd></div>
    <div><dt>"Drops en route"</dt><dd>{play.season.colony.drops_on_the_way()}</dd></div>
  </dl>
}

pub view Legend() {
  <section class="legend">
    <h2>"Reading the plant"</h2>
    <ul>
      for stage in Stage.all {
        <li>
          <span class="swatch stem {stage.name}"></span>
          <b>{stage.title}</b>
          match herd.seconds_to_ripen(stage) {
            some(seconds) => "a drop in {seconds} s"
            none => "no drops"
          }
        </li>
      }
    </ul>
    <p>
      <span class="swatch ring"></span>
      "A ring shows the share of climbing ants that take its branch."
    </p>
  </section>
}
