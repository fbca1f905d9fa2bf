import ./play
import ./rules/calendar
import ./stage { Stage }

view Page() {
  <main>
    <Stage/>
    <aside>
      <h1>"The Aphid Dairy"</h1>
      <p id="date">{calendar.date(play.season.tick)}</p>
      <button on.click={play.toggle_pause()}>
        match play.phase {
          :running => "Pause"
          :paused => "Resume"
          else => "Start"
        }
      </button>
      <button aria-pressed={play.is_fast} on.click={play.toggle_speed()}>"Double speed"</button>
    </aside>
  </main>
}
