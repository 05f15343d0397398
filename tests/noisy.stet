// Noisy feeds, in which volumes, blanks and prices all wander from night to night.

import oddbatch { Profile, Profiler, Schema }
import random

// `wobble` is how much counts wander, and `drift` how much a region's prices do. `skew` is the
// standard deviation of a price's logarithm.
pub data Shape { rows: F64, regions: Int, wobble: F64, drift: F64, skew: F64, products: F64 }

pub const tiny = Shape {
  rows: 60.0,
  regions: 8,
  wobble: 0.0,
  drift: 0.0,
  skew: 0.4,
  products: 10.0,
}

pub const long_tail = Shape {
  rows: 2000.0,
  regions: 8,
  wobble: 0.1,
  drift: 0.03,
  skew: 0.4,
  products: 1000.0,
}

pub const skewed = Shape { ..long_tail, skew: 1.2, products: 20.0 }
pub const small_groups = Shape { ..skewed, regions: 400, skew: 0.8 }

pub const erratic = Shape {
  rows: 8000.0,
  regions: 40,
  wobble: 0.2,
  drift: 0.05,
  skew: 0.2,
  products: 20.0,
}

pub type Fault = healthy | half_missing | all_dearer | one_dearer | mostly_cheap_regions

const schema = Schema {
  groups: ["region"],
  categories: ["product"],
  numbers: ["price"],
  texts: ["note"],
}

pub fn wander(edit rng: random.Rng, by: F64) -> F64 { (rng.normal() * by).exp() }

pub fn draw(edit rng: random.Rng, shape: Shape, fault: Fault = :healthy) -> Profile {
  var profiler = Profiler(schema, ["region", "product", "price", "note"])
  per_region = shape.rows / F64(shape.regions) * wander(edit rng, shape.wobble)
  blank_rate = 0.1 * wander(edit rng, shape.wobble)
  for region in 0..shape.regions {
    var rows = per_region * wander(edit rng, shape.wobble)
    var level = (20.0 + 80.0 * F64(region) / F64(shape.regions)) * wander(edit rng, shape.drift)
    match fault {
      :healthy => {}
      :half_missing => if region % 2 == 1 { continue }
      :all_dearer => level *= 1.3
      :one_dearer => if region == 1 { level *= 2.0 }
      :mostly_cheap_regions => rows *= if region < shape.regions / 2 { 1.8 } else { 0.2 }
    }

    for _ in 0..(rows + rng.normal() * rows.sqrt()).round().to_int_clamped(0) {
      product = shape.products.pow(rng.float()).floor()
      price = level * wander(edit rng, shape.skew)
      note = if rng.chance(blank_rate) { 0 } else { rng.between(1, 9) }
      profiler.add(["r{region}", "p{product}", price.to_fixed(2), "x".repeat(note)])
    }
  }

  profiler.profile()
}

// Each order is at any of the stores, and has from the first number of `lines` to the second.
pub fn orders(edit rng: random.Rng, count: Int, stores: Int, lines: (Int, Int)) -> Profile {
  var profiler = Profiler(Schema { groups: ["store"] }, ["store"])
  for _ in 0..count {
    store = "s{rng.below(stores)}"
    for _ in 0..rng.between(lines.0, lines.1) { profiler.add([store]) }
  }

  profiler.profile()
}
