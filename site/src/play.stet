// The season that's being played, and its clock.
import router
import storage
import ./advice { Alert }
import ./art/effects { Effect }
import ./instant { Instant }
import ./rules/calendar { second }
import ./rules/game { Game, Refusal }
import ./rules/layout { Seed, seed_count }
import ./rules/tree { ShootId }
import ./sound

// A hidden tab gets no frames, so a longer gap between two, in milliseconds, counts as this.
const longest_frame = 250.0

// The last call is run and paused like the rest of the season. The report comes once the game is
// finished.
pub type Phase = waiting | running | paused | report_open | report_closed

pub var season = Game(first_seed())
pub var phase = Phase.waiting
pub var is_fast = false

// How many times the season has changed, which tells the canvas when to paint.
pub var changes = 0

var between = 0.0
pub live now = Instant { tick: @season.ticks_played(), between: @between }

pub var recent: List<Effect> = []

// These are brought up to date only now and then, so that there's time to read them.
pub var alerts: List<Alert> = []

live record = storage.slot("best", 0)
pub live best: Int? = @record.found

// Whether the report opened by itself, and not because the player asked for it.
pub var is_report_sudden = false

// What the latest harvest is measured against.
pub var earlier_best: Int? = none
pub var untended = 0

fn first_seed() -> Seed {
  asked = router.query("plant")?.to_int() else return any_seed()
  Seed.of(asked) else any_seed()
}

fn any_seed() -> Seed { 1 + Random.below(seed_count) }

// The plant's number goes in the address, so that it can be shared.
task keep_address {
  restart on @season.seed

  router.replace("?plant={@season.seed}")
}

pub fn begin(seed: Seed) {
  @season = Game(seed)
  @changes += 1
  @phase = :waiting
  @between = 0.0
  @recent = []
  @alerts = []
}

pub fn begin_another() {
  begin(1 + (@season.seed + Random.below(seed_count - 1)) % seed_count)
}

// Starts or stops the clock. Once the game is finished, it opens or closes the report.
pub fn toggle() {
  @is_report_sudden = false
  @phase = match @phase {
    :waiting | :paused => :running
    :running => :paused
    :report_open => :report_closed
    :report_closed => :report_open
  }
}

pub fn toggle_speed() { @is_fast = not @is_fast }

// Each move returns why it was refused, if it was.
pub fn dab(shoot: ShootId) -> Refusal? {
  @season.dab(shoot) catch refusal { return refusal }
  after_move()
  none
}

pub fn lay_trail(from: ShootId, to: ShootId) -> Refusal? {
  @season.lay_trail(from, to) catch refusal { return refusal }
  after_move()
  none
}

pub fn lay_alarm(picked: ShootId?) -> Refusal? {
  @season.lay_alarm(picked) catch refusal { return refusal }
  after_move()
  none
}

fn after_move() {
  @changes += 1
  @alerts = advice.alerts(@season)
  sound.scent_laid()
  if @phase == :waiting { @phase = :running }
}

// A season isn't saved, so it mustn't be left by accident.
task ask_before_leaving {
  run while @phase is :running | :paused

  await router.ask_before_leaving("Give up this season?")
}

task keep_time {
  run while @phase == :running

  var last_frame = await Window.next_frame()
  while not @season.is_finished() {
    frame = await Window.next_frame()
    seconds = min(frame - last_frame, longest_frame) / 1000.0
    last_frame = frame
    @between += seconds * F64(second) * if @is_fast { 2.0 } else { 1.0 }
    while @between >= 1.0 {
      @between -= 1.0
      play_tick()
    }
  }

  finish()
}

fn finish() {
  stored = @season.colony.stored
  @earlier_best = @best
  @record.change(it => it = max(it, stored))
  @untended = game.untended_harvest(@season.seed)
  @recent = []
  @is_report_sudden = true
  @phase = :report_open
}

fn play_tick() {
  @changes += 1
  guards = @season.colony.guard_count()
  for happening in @season.advance() {
    @recent.push(Effect(@season, happening))
    sound.announce(happening.kind, @season.colony.stored)
  }

  oldest = @season.ticks_played() - effects.lifetime
  @recent.retain(effect => effect.tick > oldest)

  if @season.has_fall_come() {
    @recent.retain(effect => effect.tick > calendar.season)
    @alerts = []
  } else if @season.aphid_count() == 0 {
    // The last aphid's trouble mustn't be told of the next, however soon that comes.
    @alerts = []
  } else if @season.tick % second == 0 or @season.colony.guard_count() != guards {
    // "Needs guards" mustn't stay up once they've come.
    @alerts = advice.alerts(@season)
  }
}
