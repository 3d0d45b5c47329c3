// What the page says about the letters that are on the loom.
import ./pattern { Verdict }
import ./round { Round }
import ./words { Pair, Side, Word, capitals }

pub fn next_step(round: Round) -> Text {
  for side in Side.all {
    (one, other) = round.clash(side) else continue
    rule = if round.letter(one) == round.letter(other) { "differ" } else { "be the same" }
    letters = "{side.name} letters {one.position + 1} and {other.position + 1}"
    return "The solid squares say that {letters} must {rule}."
  }

  for side in Side.all {
    if round.line(side).word() is some(word) and round.ruled_out.has(side, word) {
      reason = "no listed word {side.opposite().name} meets it at just the solid squares"
      return "{capitals(word)} is a dead end: {reason}."
    }
  }

  if round.count([:missed, :stray]) > 0 { return flaws(round) }
  if round.attempt() is not none { return "Every square fits. Weave it!" }
  for side in Side.all {
    if round.line(side).word() is some(word) {
      other = side.opposite()
      return "If it’s {capitals(word)}, which word {other.name} meets it at just the solid squares?"
    }
  }

  revealed_side = round.puzzle.revealed.stripe.side
  "Try a word from the {revealed_side.title} list, or type in the boxes to search."
}

pub fn explain(verdict: Verdict, round: Round, attempt: Pair, listed: [Word]) -> Text {
  match verdict {
    :wins => "A perfect match! {attempt.title()} weaves this swatch."
    :different => "A fine cloth, but not this one. {flaws(round)}"
    :unlisted => {
      unlisted = [attempt.across, attempt.down].filter(word => not listed.has(word))
      verb = if unlisted.size == 1 { "isn’t" } else { "aren’t" }
      names = unlisted.map(word => capitals(word)).join(" and ")
      "The pattern fits, but {names} {verb} in the lists."
    }
  }
}

fn flaws(round: Round) -> Text {
  missed = round.count([:missed])
  stray = round.count([:stray])
  var parts = List<Text>()
  if missed > 0 {
    parts.push("{missed.with_noun("square", "squares")} should be solid")
  }

  if stray > 0 {
    parts.push("{stray.with_noun("square", "squares")} should be speckled")
  }

  "{parts.join(", and ")}."
}
