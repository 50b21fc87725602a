// One month's firing, and who it was for.
import json { Json }

// Shares are kept in sixtieths of a second, so a second divides exactly among any of one to six
// apartments, and nothing is rounded until the statement.
pub const ticks_per_second = 60

pub type Payers = List<Text> where 1 <= it.size <= 6

pub type Usage { pub readonly fired_seconds: Size = 0, pub readonly ticks: Map<Text, Size> = Map() }
  // Every second that's fired is charged, and charged once.
  claim @ticks.values().sum() == @fired_seconds * ticks_per_second

pub Usage is Json

pub fn Usage.new() -> Usage { Usage {} }

pub spec fn Usage.owed_by(self, name: Text) -> Int { @ticks.get(name) else 0 }

// An equal share in ticks, for each time that the name is listed. The config's names all differ.
pub spec fn share_of(name: Text, seconds: Int, payers: Payers) -> Int {
  seconds * 60 / payers.size * payers.count(each => each == name)
}

// Divides the seconds equally.
pub fn Usage.charge(edit self, seconds: Size, payers: Payers) {
  claim @fired_seconds == old @fired_seconds + seconds
  claim every name: Text {
    if not payers.has(name) { @ticks.get(name) == (old @ticks).get(name) }
  }

  // Each payer gets the same share, to the tick.
  claim every name: Text {
    @owed_by(name) == (old self).owed_by(name) + share_of(name, seconds, payers)
  }

  share = seconds * (ticks_per_second / payers.size)
  prove share * payers.size == seconds * ticks_per_second by { cases payers.size }
  for done, name in payers {
    invariant @ticks.values().sum() == @fired_seconds * ticks_per_second + share * done
    invariant every other: Text {
      @owed_by(other)
        == (old self).owed_by(other) + share * payers[..done].count(each => each == other)
    }

    @ticks.get_or_insert(name, 0) += share
  }

  @fired_seconds += seconds
}
