// The specks of light that fly off sequins as they go over.
import math { tau }
import random { Rng }
import ./cushion { Flip }
import ./vector { Vector }

// The share of flips that throw a spark, and the most that can in a second.
const spark_chance = 0.3
const most_a_second = 240.0

pub data Spark { flip: Flip, at: Vector, velocity: Vector, size: F64, age: F64 = 0.0, life: F64 }

// This flares up quickly, and then fades to 0.
pub fn Spark.brightness(self) -> F64 { min(@age / 0.04, 1.0) * (1.0 - @age / @life) }

pub type Sparks { pub readonly flying: List<Spark> = [], rng: Rng }

pub fn Sparks.new() -> Sparks { Sparks { rng: random.new(3) } }

pub fn Sparks.advance(edit self, flips: [Flip], seconds: F64) {
  for edit spark in @flying {
    spark.at += spark.velocity * seconds
    spark.velocity *= (-2.6 * seconds).exp()
    spark.age += seconds
  }

  @flying.retain(spark => spark.age < spark.life)
  chance = min(spark_chance, most_a_second * seconds / F64(max(flips.size, 1)))
  for flip in flips {
    if @rng.chance(chance) { @flying.push(thrown_by(flip, edit @rng)) }
  }
}

// A spark scatters, but mostly goes the way that its sequin swung.
fn thrown_by(flip: Flip, edit rng: Rng) -> Spark {
  angle = tau * rng.float()
  swing = Vector { y: if flip.face == :back { -0.8 } else { 0.8 } }
  Spark {
    flip,
    at: flip.at,
    velocity: (Vector { x: angle.cos(), y: angle.sin() } + swing) * (10.0 + 32.0 * rng.float()),
    size: 0.9 + 2.2 * rng.float().powi(3),
    life: 0.35 + 0.55 * rng.float(),
  }
}
