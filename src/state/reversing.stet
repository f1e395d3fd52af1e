// Takes entries and openings back off a bar's holdings and purchases.
part of state

// Takes back an entry, which has this id, along with any crates that it counted, and returns the
// movement that records that.
pub fn State.reverse(
  edit self,
  edit tx: Tx,
  bar: Str,
  record: Str,
  id: Str,
  entry: Entry,
  reason: Str,
) -> Movement {
  Movement { container, kind, count, .. } = entry.movement
  if kind is :delivered and @containers.get(container)?.packing is some(packing) {
    found = @bars.get(bar) else panic("a bar is never removed")
    key = (bar, entry.day else limits.today_at(found, entry.at), container)
    remove_crates(edit @purchases, key, count / packing.bottles - entry.on_increase)
    remove_crates(edit @on_increase, key, entry.on_increase)
  }

  reverses = Reversed { record: entry.record, kind }
  movement = Movement { container, kind: :reversal, count, reason, reverses }
  @reversed.insert((bar, id), record)
  @post(edit tx, bar, record, movement, undoes: id)
  movement
}

// Takes back a bar's opening and its purchases. Its entries are for `reverse` to take back.
pub fn State.reverse_opening(edit self, tx: Tx, bar: Str, record: Str, reason: Str) {
  claim if succeeds and (old self).openings.row(bar) is some(undone) {
    every key: DayKey {
      @crates_bought(key) == (old self).crates_bought(key) - listed_under(key, bar, undone.bought)
    }
  }

  opening = @openings.get(bar) else panic("the caller found it")
  for line in opening.bought {
    remove_crates(edit @purchases, (bar, line.day, line.bottle), line.crates)
  }

  @openings.remove(bar)
  row = ReversedOpening { opening, record, at: tx.now, by: tx.user_id, reason }
  @reversed_openings.insert((bar, opening.record), row)
}
