// Brief pictures of what has just happened. They have no bearing on the rules.
import browser
import math { tau }
import ../instant { Instant }
import ../places { Pose }
import ../rules/calendar { second }
import ../rules/event { Event, Kind }
import ../rules/game { Game }
import ../rules/point { Point, toward }
import ./brush { Pen, disc, outline, posed, scatter }
import ./figures

pub const lifetime = 3 * second / 2

pub data Effect { kind: Kind, at: Point, tick: Int }

pub fn Effect.new(game: Game, cause: Event) -> Effect {
  Effect {
    kind: cause.kind,
    at: places.on_stem(game, cause.shoot, F64(cause.height)).at,
    tick: game.ticks_played(),
  }
}

fn Effect.age(self, now: Instant) -> F64 { min((now.in_ticks() - F64(@tick)) / F64(lifetime), 1.0) }

fn Effect.escape(self) -> Pose { Pose { at: @at, angle: (scatter(@tick) - 0.5) * 2.0 } }
fn Effect.flight(self, now: Instant) -> Pose { @escape().ahead(170.0 * @age(now)) }

// Where the aphid is, if this shows one flying off.
pub fn Effect.flier(self, now: Instant) -> Point? {
  if @kind == :flew_off { @flight(now).at } else { none }
}

pub fn Effect.draw(self, pen: Pen, now: Instant) {
  (age, escape) = (@age(now), @escape())
  pen.global_alpha = 1.0 - age * age * age
  match @kind {
    :stored => ripple(pen, @at, age, figures.gold)
    :dripped | :spilled => {
      falling = @at + Point { x: 16.0 * escape.angle, y: 14.0 + 420.0 * age * age }
      if falling.y < 0.0 { figures.drop(pen, falling, 6.0) }
    }
    :born | :settled => ripple(pen, @at, age, "#ffffff")
    :eaten => crumbs(pen, @at, age)
    :flew_off => posed(pen, @flight(now), 1.0, () => {
      figures.wings(pen, 11.0, now.in_ticks())
      figures.aphid(pen, false)
    })
    :routed | :left => posed(pen, escape.ahead(520.0 * age * age), 1.0 + age * 0.5, () => {
      figures.ladybug(pen, now.in_ticks(), true)
    })
    :milked | :lifted | :sighted | :moved_on => {}
  }

  pen.global_alpha = 1
}

fn ripple(pen: Pen, at: Point, age: F64, color: Str) {
  pen.begin_path()
  pen.arc(at.x, at.y, 12.0 + 26.0 * age.sqrt(), 0, tau)
  outline(pen, 3.1 - 3.0 * age, color)
}

fn crumbs(pen: Pen, at: Point, age: F64) {
  for crumb in 0..8 {
    flung = toward(tau * F64(crumb) / 8.0, 16.0 + 30.0 * age.sqrt())
    disc(pen, at + flung + Point { y: 30.0 * age * age }, 3.0, "#ff8fa5")
  }
}
