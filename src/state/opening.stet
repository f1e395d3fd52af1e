// Adds an opening to a bar's holdings and purchases.
part of state

pub fn State.open(edit self, edit tx: Tx, bar: Str, opening: Opening) {
  claim @has_opened(old self, bar, opening)

  @openings.insert(bar, opening)
  for container, count in opening.held {
    invariant @has_same_balances_except(old self, bar)
    invariant every id: Text {
      added = if _rest.has(id) { 0 } else { opening.held.get(id) else 0 }
      is_opened_with(added, (old self).balance(bar, id), @balance(bar, id))
    }

    @post(edit tx, bar, opening.record, Movement { container, kind: :opening, count })
  }

  for done, line in opening.bought {
    invariant every key: DayKey {
      @crates_bought(key)
        == (old self).crates_bought(key) + listed_under(key, bar, opening.bought[..done])
    }

    add_crates(edit @purchases, (bar, line.day, line.bottle), line.crates)
  }
}

// ## For claims

// How many crates an opening of this bar lists under this key.
pub spec fn listed_under(key: DayKey, bar: Str, bought: [ledger.Bought]) -> Int {
  bought.sum(line => if key == (bar, line.day, line.bottle) { line.crates } else { 0 })
}

spec fn is_opened_with(count: Int, was: Balance, now: Balance) -> Bool {
  now.delivered == was.delivered + count
    and now.opened == was.opened + count
    and now.returned == was.returned
    and now.written_off == was.written_off
}

// Whether the holdings have risen by just an opening's `held`, and the purchases by just its
// `bought`.
pub spec fn State.has_opened(self, before: State, bar: Str, opening: Opening) -> Bool {
  @has_same_balances_except(before, bar)
    and (every container: Text {
      added = opening.held.get(container) else 0
      is_opened_with(added, before.balance(bar, container), @balance(bar, container))
    })
    and every key: DayKey {
      crates = listed_under(key, bar, opening.bought)
      @crates_bought(key) == before.crates_bought(key) + crates
        and @crates_sent(key) == before.crates_sent(key) + crates
    }
}
