// The line under the plant, which says what to do next.
import ./hand
import ./rules/game { Refusal }

table excuse(refusal: Refusal) -> Str {
  :gland_dry     => "You're out of scent. A dab comes back each second that the season runs."
  :no_room       => "That shoot is full. Six aphids is all that fit."
  :no_aphids     => "There are no aphids there to carry."
  :same_shoot    => "Those aphids are there already."
  :no_such_shoot => "That shoot hasn't sprouted yet."
  :season_over   => "The season is over."
}

pub view Caption() {
  <p class="caption" role="status">
    if hand.chosen_herd is not none {
      "Where to? Pick a shoot, and ants that come by will carry three aphids there."
    } else if hand.refusal is some(refusal) {
      <strong>{excuse(refusal)}</strong>
    } else {
      "Click a ring to send ants up that branch. Drag from a herd to a fresh tip to move it."
    }
  </p>
}
