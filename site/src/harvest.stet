// The report at the end of a season.
import browser
import widgets/dialog
import ./play
import ./rules/calendar { Month }

table verdict(stored: Int) -> Str {
  0..=149   => "A hungry winter"
  150..=274 => "Enough to get by"
  275..=399 => "A snug winter"
  400..=499 => "A fat queen"
  else      => "The envy of the meadow"
}

pub view Harvest(on.close) {
  live stored = play.season.colony.stored

  <dialog.Dialog class="harvest" aria-label="The harvest" on.close={on.close()}>
    <h2 tabindex="-1" autofocus>{verdict(@stored)}</h2>
    <p class="total"><b>{@stored}</b>" drops stored by fall"</p>
    <p id="comparison">
      "Left to themselves, the ants would have stored {play.untended}. "
      match play.earlier_best {
        none => "This is your first harvest."
        some(best) if @stored > best => "You beat your best of {best}!"
        some(best) => "Your best is {best}."
      }
    </p>
    <Months/>
    <Tallies/>
    <footer>
      <button on.click={play.begin(play.season.seed)}>"Same plant again"</button>
      <button class="primary" on.click={play.begin_another()}>"Another plant"</button>
    </footer>
  </dialog.Dialog>
  if play.is_report_sudden { <StrayClickFilter/> }
}

// The player may still be dabbing when the report opens. This keeps from it any click whose press
// began before two seconds were up.
view StrayClickFilter() {
  var is_too_soon = true
  var pressed_since = Set<Int>()
  var is_release_stray = false

  fn stop_if_stray(click: browser.PointerEvent) {
    // A click that a key makes has a count of 0.
    if click.detail > 0 and (@is_too_soon or @is_release_stray) { click.stop_propagation() }
    @is_release_stray = false
  }

  task listen {
    window.on_pointerdown(
      it => if not @is_too_soon { @pressed_since.add(it.pointer_id) },
      capture: true,
    )
    window.on_pointerup(
      it => @is_release_stray = not @pressed_since.has(it.pointer_id),
      capture: true,
    )
    window.on_click(it => stop_if_stray(it), capture: true)
    await sleep(2s)
    @is_too_soon = false

    // The listeners last as long as this task does.
    await until false
  }
}

view Months() {
  live drops = Month.all.map(month => play.season.count_in(month, :stored))
  live most = max(@drops.max() else 0, 1)

  <ol class="months" aria-label="Drops stored in each month">
    for i, month in Month.all key i {
      <li>
        <b>{@drops[i]}</b>
        <span style.height="{80 * @drops[i] / @most}px"></span>
        <small>{month.title.first_bytes(3)}</small>
      </li>
    }
  </ol>
}

view Tallies() {
  <dl class="facts">
    <dt>"Drops that fell unmilked"</dt>
    <dd>{play.season.count(:dripped)}</dd>
    <dt>"Drops spilled in fights"</dt>
    <dd>{play.season.colony.spilled}</dd>
    <dt>"Drops brought in at last call"</dt>
    <dd>{play.season.late_drops}</dd>
    <dt>"Drops that didn't get home in time"</dt>
    <dd>{play.season.colony.drops_on_the_way()}</dd>
    <dt>"Aphids carried to new shoots"</dt>
    <dd>{play.season.count(:settled)}</dd>
    <dt>"Aphids eaten"</dt>
    <dd>{play.season.count(:eaten)}</dd>
    <dt>"Ladybugs driven off"</dt>
    <dd>{play.season.count(:routed)}</dd>
    <dt>"Alarms laid"</dt>
    <dd>{play.season.alarms_laid}</dd>
  </dl>
}
