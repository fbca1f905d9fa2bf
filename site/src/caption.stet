// The line under the plant, which says what to do next.
import ./advice { Trouble, is_ladybug }
import ./hand
import ./play
import ./rules/game { Refusal }

table excuse(refusal: Refusal) -> Str {
  :gland_dry        => "That takes more scent than you have. A dab comes back each second of play."
  :no_room          => "That shoot is full. Six aphids is all that fit."
  :no_aphids        => "There are no aphids there to carry."
  :same_shoot       => "Those aphids are there already."
  :no_such_shoot    => "That shoot hasn't sprouted yet."
  :fall_has_come    => "The season is over."
  :no_herd_picked   => "Pick a herd to guard first."
  :nothing_to_guard => "There are no aphids there to guard."
}

pub view Caption() {
  var worst: Trouble? = none
  live latest = play.alerts.first()?.trouble

  // Advice stays up long enough to be read, unless a ladybug comes or the last aphid goes. Advice
  // on a ladybug goes as soon as it has been followed.
  task follow_alerts {
    run while play.phase != :waiting and play.season.aphid_count() > 0

    loop {
      await until @latest != @worst
      @worst = @latest
      if is_ladybug(@worst) { continue }
      for _ in 0..4 {
        await sleep(1s)
        if is_ladybug(@latest) { break }
      }
    }
  }

  <p class="caption" role="status">
    <span>
      if hand.warning is some(percent) {
        <strong>
          "An older trail will draw some carriers off. About {percent}% will keep to this one."
        </strong>
      } else if hand.picked_herd is not none {
        "Where to? Pick a shoot to carry up to three aphids there, or press Guard."
      } else if hand.refusal is some(refusal) {
        <strong>{excuse(refusal)}</strong>
      } else if play.season.is_last_call() {
        "Last call! The ants are bringing in the last drops."
      } else {
        match play.phase {
          :waiting => "The ants are stuck on their old route. Click the empty ring to send some the other way."
          :paused => "Paused. You can still look around and lay scent."
          :report_open | :report_closed => "Fall has come."
          :running => "{advice.words(play.season, @worst)}"
        }
      }
    </span>
  </p>
}
