// What each bar holds, and the history that it adds up from.
part of state

pub fn State.balance(self, bar: Str, container: Str) -> Balance {
  @balances.get((bar, container)) else Balance {}
}

pub fn State.held_by(self, bar: Str) -> Tally {
  claim every container: Text { result.of(container) == @balance(bar, container).held() }

  rows = @balances.all().under(bar).to_list()
  Tally { counts: Map.of(rows, (((_, container), balance)) => (container, balance.held())) }
}

// Adds a line to a bar's history, and moves its balance to match.
pub fn State.post(
  edit self,
  edit tx: Tx,
  bar: Str,
  record: Str,
  movement: Movement,
  on_increase: Size = 0,
  day: Date? = none,
  undoes: Str? = none,
) {
  @balances.put((bar, movement.container), @balance(bar, movement.container).after(movement))
  entry = Entry { bar, record, at: tx.now, by: tx.user_id, movement, on_increase, day, undoes }
  @history.insert((bar, tx.new_id()), entry)
}

// ## For claims

pub spec fn State.has_same_balances_except(self, before: State, bar: Str) -> Bool {
  every other: Text {
    every container: Text {
      other == bar or @balance(other, container) == before.balance(other, container)
    }
  }
}

spec fn State.times_recorded(self, bar: Str, record: Str, movement: Movement) -> Int {
  @history.sum(entry => {
    if entry.bar == bar and entry.record == record and entry.movement == movement { 1 } else { 0 }
  })
}

// Whether a record has gained an entry for each of these movements, and no others but deliveries.
pub spec fn State.has_recorded(
  self,
  before: State,
  bar: Str,
  record: Str,
  added: [Movement],
) -> Bool {
  every movement: Movement {
    movement.kind is :delivered
      or @times_recorded(bar, record, movement)
        == before.times_recorded(bar, record, movement) + added.count_of(movement)
  }
}
