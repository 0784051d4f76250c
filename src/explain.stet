// Puts an outcome or a statement into words. They never name a loser, and never give the winner's
// maximum or the reserve unless that's the price.
import ./auction { Outcome, PriceReason, Rounding, UnsoldReason }
import ./statement { Fate, Statement }

pub fn explain(outcome: Outcome) -> Text {
  match outcome {
    :sold(sale) => {
      why = price_words(sale.reason) + rounding_words(sale.rounding)
      "sold to {sale.winner} for {sale.price} ({why})"
    }
    :unsold(reason) => "unsold ({unsold_words(reason)})"
  }
}

fn price_words(reason: PriceReason) -> Text {
  match reason {
    :only_bidder => "the opening price, as the only bidder"
    :full_increment(step) =>
      "one increment of {step.increment} above the runner-up's {step.runner_up}"
    :partial_increment(step) => "their maximum, less than an increment of {step.increment} above the runner-up's {step.runner_up}"
    :tie_won_by_time => "the earliest of equal maximums"
    :tie_won_by_name => "equal maximums placed at the same instant, decided by the bidders' names"
    :raised_to_opening => "raised to the opening price"
    :raised_to_reserve => "raised to the reserve"
  }
}

table rounding_words(rounding: Rounding) -> Str {
  :unchanged     => ""
  :up_to_step    => ", rounded up"
  :up_to_maximum => ", rounded up to their maximum"
}

table unsold_words(reason: UnsoldReason) -> Str {
  :no_bids       => "no bids"
  :below_opening => "no maximum reached the opening price"
  :below_reserve => "no maximum reached the reserve"
  :none_in_force => "no bids left in force"
}

// Every line ends with a line break, and the last is the total.
pub fn explain_statement(statement: Statement) -> Text {
  lines = statement.lines.map(line => "Lot {line.lot}: {fate_words(line.fate)}\n")
  total = statement.total_cents()
  "{lines.join("")}Total: {total / 100}.{Int(total % 100).zero_pad(2)}\n"
}

fn fate_words(fate: Fate) -> Text {
  match fate {
    :bought(price) => "bought for {price}"
    :not_bought(none) => "not bought"
    :not_bought(some(:cut_to(maximum))) => "not bought (bid cut to {maximum} by the limit)"
    :not_bought(some(:bought_instead(lot))) => "not bought (lapsed, lot {lot} was bought instead)"
    :not_bought(some(:limit_used_up)) => "not bought (lapsed, limit used up)"
  }
}
