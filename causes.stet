// Settles the cause of a shift, and words it.

import ./finding { Cause, Shift }

// How the values stand within their groups, taken together.
pub type Movement =
  | steady
  // They're outside their usual range, but a few wild values could account for that. It isn't a
  // shift by itself, but it does stop one being put down to the mix.
  | strayed
  | shifted

// Goes by the shift's figures, and ignores any cause that it has.
pub fn cause_of(shift: Shift, movement: Movement) -> Cause {
  claim if movement != :steady { result == :within_groups or result == :both }
  claim if result == :mix {
    shift.within.abs() + shift.unexplained.abs() <= shift.mix.abs() / 4.0
  }

  (within, mix) = (shift.within.abs(), shift.mix.abs())
  if movement != :steady {
    if mix > leeway(shift) { :both } else { :within_groups }
  } else if doubt_of(shift) is not none {
    :unknown
  } else if mix <= within {
    :within_groups
  } else {
    :mix
  }
}

// Why a cause is unknown.
table Doubt     | explanation: Str {
  short_history | "it shifted, and there's too little history of its groups to say why"
  masked_by_mix | "the mix of groups changed, and the values may have shifted within groups too"
}

// Says what stops the figures from showing a cause, where the values seem steady. A Shift has no
// member for this, so it has to follow from the ones that are there.
fn doubt_of(shift: Shift) -> Doubt? {
  (within, mix, unexplained) = (shift.within.abs(), shift.mix.abs(), shift.unexplained.abs())

  // The parts are of a change in the mean, so they say nothing of one that's only in typical size.
  if shift.rescaling is not none { return :short_history }
  if unexplained > min(leeway(shift), max(within, mix)) { return :short_history }

  // A noisy or short history can hide a real shift, so the mix has to be far the larger part.
  if mix <= within or within + unexplained <= mix / 4.0 { none } else { :masked_by_mix }
}

// How far the mean can move without being a surprise.
fn leeway(shift: Shift) -> F64 { shift.usual.high - shift.usual.median }

pub fn explanation_of(shift: Shift) -> Text {
  if shift.cause != :unknown { return shift.cause.explanation }

  // Only a Shift that a caller built or edited can have an unknown cause and no doubt.
  (doubt_of(shift) else Doubt.masked_by_mix).explanation
}
