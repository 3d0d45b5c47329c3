// The state of the puzzle that's being played.
import ./letters { Letter }
import ./puzzle { Stripe }
import ./round { Round }
import ./swatches { Swatch }

pub var swatch = Swatch { level: :ribbon, number: 1 }
pub var round = Round(@swatch.puzzle())

pub fn write(stripe: Stripe, letter: Letter?) { @round.write(stripe, letter) }
