// The rows that record what a bar was sent and what it gave back.
import json { Json }
import time { Date }
import ./units { Code, Count, Lines }

// `broken` is a write-off of glass that a driver collected, and `written_off` is a manager's.
// `opening` is what the bar already had when its account was opened.
pub type Kind = delivered | returned | broken | written_off | opening | reversal

// The bottles that were handed over in place of those that a movement credits.
pub data Exchanged is Json { bottle: Text, count: Size }

// The record and the kind of the entry that a reversal takes back.
pub data Reversed is Json { record: Text, kind: Kind }

// One change to what a bar holds of one container type. `surplus` is what came back beyond all that
// the bar held, and isn't part of `count`.
pub data Movement is Json {
  container: Text,
  kind: Kind,
  count: Size,
  surplus: Size = 0,
  exchanged: Exchanged? = none,
  reason: Text? = none,
  reverses: Reversed? = none,
} where (kind is :reversal) == (reverses is not none)

// A line of a bar's history. The lines that one request made share a `record`.
pub data Entry {
  bar: Text,
  record: Text,
  at: Moment,
  by: Text,
  movement: Movement,

  // In a delivery of bottles, the full crates that took the bar past its ordinary limit.
  on_increase: Size = 0,

  // In a delivery of bottles, the day that its crates were counted on. Older releases didn't save
  // it.
  day: Date? = none,

  // In a reversal, the id of the entry that it takes back.
  undoes: Text? = none,
}

// A count for each container type.
pub type Held = Map<Code, Count> where it.size <= 200

// Full crates that a bar bought before its opening.
pub data Bought is Json { day: Date, bottle: Code, crates: Count }

// What a bar had before the service began to count. Each type in `held` has an entry under
// `record`.
pub data Opening { record: Text, at: Moment, by: Text, held: Held, bought: Lines<Bought> }

// An opening that was taken back, and the `record` of its reversal, which may have no entries.
pub data ReversedOpening { opening: Opening, record: Text, at: Moment, by: Text, reason: Text }

// `opened` is the part of `delivered` that came from an opening.
pub data Balance {
  delivered: Size = 0,
  returned: Size = 0,
  written_off: Size = 0,
  opened: Size = 0,
} where returned + written_off <= delivered

// What drivers have delivered, which is all that a limit restricts.
pub fn Balance.unloaded(self) -> Int { @delivered - @opened }

pub fn Balance.held(self) -> Size { @delivered - @returned - @written_off }

pub fn Balance.after(self, movement: Movement) -> Balance {
  claim result.delivered == @delivered + movement.adds_to(:delivered)
    and result.returned == @returned + movement.adds_to(:returned)
    and result.written_off == @written_off + movement.adds_to(:written_off)
    and result.opened == @opened + movement.adds_to(:opened)

  kind = movement.reverses?.kind else movement.kind
  count: Int = if movement.reverses is none { movement.count } else { -movement.count }
  match kind {
    :delivered => Balance { ..self, delivered: @delivered + count }
    :opening => Balance { ..self, delivered: @delivered + count, opened: @opened + count }
    :returned => Balance { ..self, returned: @returned + count }
    :broken | :written_off => Balance { ..self, written_off: @written_off + count }
    :reversal => panic("a reversal names an entry of another kind")
  }
}

// How much this adds to what the bar holds.
pub fn Movement.change(self) -> Int {
  @adds_to(:delivered) - @adds_to(:returned) - @adds_to(:written_off)
}

// The running totals of a Balance.
pub type Figure = delivered | returned | written_off | opened

pub fn Balance.of(self, figure: Figure) -> Size {
  match figure {
    :delivered => @delivered
    :returned => @returned
    :written_off => @written_off
    :opened => @opened
  }
}

// The rules check `Balance.after` against this, so neither should call the other.
pub fn Movement.adds_to(self, figure: Figure) -> Int {
  match @reverses {
    none => if raises(@kind, figure) { @count } else { 0 }
    some(reversed) => if raises(reversed.kind, figure) { -@count } else { 0 }
  }
}

fn raises(kind: Kind, figure: Figure) -> Bool {
  match (kind, figure) {
    (:delivered, :delivered) | (:returned, :returned) => true
    (:broken, :written_off) | (:written_off, :written_off) => true
    (:opening, :delivered) | (:opening, :opened) => true
    else => false
  }
}
