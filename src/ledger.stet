// The rows that record what a bar was sent and what it gave back.
import json { Json }

// `broken` is a write-off of glass that a driver collected, and `written_off` is a manager's.
pub type Kind = delivered | returned | broken | written_off

// The bottles that were handed over in place of those that a movement credits.
pub data Exchanged is Json { bottle: Text, count: Size }

// One change to what a bar holds of one container type. `surplus` is what came back beyond all that
// the bar held, and isn't part of `count`.
pub data Movement is Json {
  container: Text,
  kind: Kind,
  count: Size,
  surplus: Size = 0,
  exchanged: Exchanged? = none,
  reason: Text? = none,
}

// A line of a bar's history. The lines that one request made share a `record`.
pub data Entry {
  bar: Text,
  record: Text,
  at: Moment,
  by: Text,
  movement: Movement,

  // In a delivery of bottles, the full crates that took the bar past its ordinary limit.
  on_increase: Size = 0,
}

pub data Balance { delivered: Size = 0, returned: Size = 0, written_off: Size = 0 }
  where returned + written_off <= delivered

pub fn Balance.held(self) -> Size { @delivered - @returned - @written_off }

pub fn Balance.after(self, movement: Movement) -> Balance {
  count = movement.count
  match movement.kind {
    :delivered => Balance { ..self, delivered: @delivered + count }
    :returned => Balance { ..self, returned: @returned + count }
    :broken | :written_off => Balance { ..self, written_off: @written_off + count }
  }
}

// How much this adds to what the bar holds.
pub fn Movement.change(self) -> Int {
  if @kind is :delivered { @count } else { -@count }
}

// The three running totals of a Balance.
pub type Figure = delivered | returned | written_off

pub fn Balance.of(self, figure: Figure) -> Size {
  match figure {
    :delivered => @delivered
    :returned => @returned
    :written_off => @written_off
  }
}

// The rules check `Balance.after` against this, so neither should call the other.
pub fn Movement.adds_to(self, figure: Figure) -> Size {
  match (@kind, figure) {
    (:delivered, :delivered) | (:returned, :returned) => @count
    (:broken, :written_off) | (:written_off, :written_off) => @count
    else => 0
  }
}
