// Why the odds agree with how well the bay has been searched.
part of search

proof fn squares_agree(searched: Searched, now: Odds, prior: Prior, covered: Coverage) {
  require searched.squares.size == covered.misses.size, now.parts.size == covered.misses.size
  require searched.in_all.is_one_minus(
    now.whole.value(),
    prior.scale.value() * covered.scale.value(),
  )
  require every square, miss in covered.misses {
    now.parts[square].value() == prior.of_square(square) * miss.value()
      and searched.squares[square].is_one_minus(miss.value(), covered.scale.value())
  }

  claim searched.agrees_on_squares(now, prior)
}

proof fn accounts_agree(
  searched: Searched,
  now: Odds,
  entered: Search,
  prior: Prior,
  covered: Coverage,
) {
  require searched.accounts.size == entered.accounts.size, now.parts.size == entered.accounts.size
  require prior.rows.size == entered.accounts.size, prior.square_count == covered.misses.size
  require covered.misses.size == entered.sight.misses.size
  require searched.in_all.is_one_minus(
    now.whole.value(),
    prior.scale.value() * covered.scale.value(),
  )
  require every number, account in entered.accounts {
    every square, part in account.spread.parts {
      prior.rows[number][square].value()
          * (entered.weights.whole.value() * account.spread.whole.value())
        == entered.weights.parts[number].value() * part.value() * prior.scale.value()
    }
  }

  require every number, account in entered.accounts {
    now.parts[number].value() == covered.missed(prior.rows[number])
      and searched.accounts[number].is_one_minus(
        covered.missed(account.spread.parts),
        account.spread.whole.value() * covered.scale.value(),
      )
  }

  claim searched.agrees_on_accounts(now, entered.weights)

  weights = entered.weights
  prove every number, own in searched.accounts {
    agrees(now, number, searched.in_all, weights.parts[number].value(), weights.whole.value(), own)
  } by {
    spread = entered.accounts[number].spread
    account_agrees(now, number, searched.in_all, weights, own, spread, prior, covered)
  }
}

proof fn account_agrees(
  now: Odds,
  account: Int,
  in_all: Fraction,
  weights: Odds,
  own: Fraction,
  spread: Odds,
  prior: Prior,
  covered: Coverage,
) {
  require 0 <= account < now.parts.size, account < weights.parts.size, account < prior.rows.size
  require prior.square_count == covered.misses.size, spread.parts.size == covered.misses.size
  require every square, part in spread.parts {
    prior.rows[account][square].value() * (weights.whole.value() * spread.whole.value())
      == weights.parts[account].value() * part.value() * prior.scale.value()
  }

  require now.parts[account].value() == covered.missed(prior.rows[account])
  require in_all.is_one_minus(now.whole.value(), prior.scale.value() * covered.scale.value())
  require own.is_one_minus(
    covered.missed(spread.parts),
    spread.whole.value() * covered.scale.value(),
  )
  claim agrees(now, account, in_all, weights.parts[account].value(), weights.whole.value(), own)

  missed_keeps_proportion(
    covered,
    prior.rows[account],
    weights.whole.value() * spread.whole.value(),
    spread.parts,
    weights.parts[account].value() * prior.scale.value(),
  )
}

proof fn missed_keeps_proportion(
  covered: Coverage,
  row: [Nat],
  row_factor: Int,
  spread: [Nat],
  spread_factor: Int,
) {
  require row.size == covered.misses.size, spread.size == row.size
  require every square, cell in row {
    cell.value() * row_factor == spread[square].value() * spread_factor
  }

  claim covered.missed(row) * row_factor == covered.missed(spread) * spread_factor

  sum_scaled(
    range_list(0, row.size),
    row_factor,
    at => row[at].value() * covered.misses[at].value(),
    at => row[at].value() * row_factor * covered.misses[at].value(),
  )
  sum_scaled(
    range_list(0, row.size),
    spread_factor,
    at => spread[at].value() * covered.misses[at].value(),
    at => row[at].value() * row_factor * covered.misses[at].value(),
  )
}
