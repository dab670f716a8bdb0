// Every wrong turn that has been taken, and when each guest got back.

import ./group { Walker, WrongTurn }

// One time that a guest left the route.
pub data LostGuest {
  guest: Size,
  turn: WrongTurn,
  // The second in which they reached the junction again, or none while they're still lost.
  got_back: Size?,
}

pub type TurnLog { pub readonly entries: List<LostGuest> = [] }
  // The earliest is first, and ties are in the order of the guest list, so none is listed twice.
  claim every j in 0..@entries.size, i in 0..j {
    (@entries[i].turn.time, @entries[i].guest) < (@entries[j].turn.time, @entries[j].guest)
  }
  // A guest gets back after turning wrong, and before turning wrong again.
  claim every entry in @entries {
    if entry.got_back is some(time) { entry.turn.time < time }
  }
  claim every j in 0..@entries.size, i in 0..j {
    if @entries[i].guest == @entries[j].guest {
      @entries[i].got_back is some(time) and time < @entries[j].turn.time
    }
  }

pub fn TurnLog.new() -> TurnLog { TurnLog {} }

// The entries with no time of return are just the wrong turns of the guests who are lost.
pub spec fn TurnLog.is_up_to_date(self, walkers: [Walker], now: Int) -> Bool {
  (every entry in @entries {
    walkers.get(entry.guest) is some(walker) and match entry.got_back {
      some(time) => time < now
      none => entry.turn.time < now and walker.activity == :lost(entry.turn)
    }
  })
    and every guest, walker in walkers {
      if walker.is_lost() {
        any entry in @entries { entry.guest == guest and entry.got_back is none }
      }
    }
}

// Every entry stays, and only changes to gain the second in which its guest got back. Any new entry
// is a wrong turn of this second, whose guest is still lost.
pub spec fn TurnLog.follows(self, before: TurnLog, walkers: [Walker], time: Size) -> Bool {
  @entries.size >= before.entries.size and every index, entry in @entries {
    if before.entries.get(index) is some(was) {
      is_back =
        was.got_back is none and walkers.get(was.guest) is some(walker) and not walker.is_lost()
      entry.guest == was.guest
        and entry.turn == was.turn
        and entry.got_back == if is_back { some(time) } else { was.got_back }
    } else {
      entry.turn.time == time and entry.got_back is none
    }
  }
}

// Notes who turned wrong and who got back in the second that led from `before` to `after`.
pub fn TurnLog.record(edit self, before: [Walker], after: [Walker], time: Size) {
  require before.size == after.size
  proved require @is_up_to_date(before, time)
  proved require every guest, next in after {
    if next.activity is :lost(turn) {
      if before[guest].is_lost() {
        next.activity == before[guest].activity
      } else {
        turn.time == time
      }
    }
  }

  claim @is_up_to_date(after, time + 1) and @follows(old self, after, time)

  spec earlier = @entries
  for guest, next in after {
    invariant @entries.size == earlier.size and every index, was in earlier {
      is_back = was.got_back is none and was.guest < guest and not after[was.guest].is_lost()
      @entries[index] == if is_back { LostGuest { ..was, got_back: time } } else { was }
    }

    if before[guest].is_lost() and not next.is_lost() {
      latest = @entries.find_last_where(entry => entry.guest == guest)
        else panic("every lost guest has an entry")
      @entries[latest].got_back = time
    }
  }

  spec updated = @entries
  for guest, next in after {
    invariant @entries.size >= updated.size and every index, entry in @entries {
      if index < updated.size {
        entry == updated[index]
      } else {
        entry.guest < guest
          and entry.turn.time == time
          and entry.got_back is none
          and after[entry.guest].activity == :lost(entry.turn)
          and not before[entry.guest].is_lost()
      }
    }

    invariant every done in 0..guest {
      if after[done].is_lost() {
        any entry in @entries { entry.guest == done and entry.got_back is none }
      }
    }

    if next.activity is :lost(turn) and not before[guest].is_lost() {
      @entries.push(LostGuest { guest, turn, got_back: none })
    }
  }
}
