// The moves between vans that drivers have yet to acknowledge.
import server/store
import ./rejection { Rejection }
import ./terms { Name }

pub data Transfer {
  number: Int,  // A driver quotes this, so that they can't acknowledge a move they haven't seen.
  from: Name,
  to: Name,
  awaiting: List<Name>,  // The vans whose drivers haven't acknowledged it.
}

pub fn Transfer.concerns(self, van: Name) -> Bool {
  van == @from or van == @to or @awaiting.has(van)
}

// A delegate has at most one pending transfer, which is their latest.
pub type Transfers { pub readonly pending: Map<Name, Transfer> = Map(), last_number: Int = 0 }
  // Nothing but an acknowledgment ends the wait for a driver.
  claim every method except [acknowledge, acknowledge_up_to] {
    every name: Name, van: Name {
      if (old self).awaits(name, van) { @awaits(name, van) }
    }
  }

pub Transfers is store.Row

pub fn Transfers.new() -> Transfers { Transfers {} }

pub fn Transfers.awaits(self, name: Name, van: Name) -> Bool {
  @pending.get(name) is some(transfer) and transfer.awaiting.has(van)
}

// If the delegate's last transfer is still pending, the new one waits for its drivers too.
pub fn Transfers.record(edit self, name: Name, from: Name, to: Name) {
  claim @awaits(name, from) and @awaits(name, to)

  var awaiting: List<Name> = copy @pending.get(name)?.awaiting else []
  awaiting.push_unique(from)
  awaiting.push_unique(to)
  @last_number += 1
  @pending[name] = Transfer { number: @last_number, from, to, awaiting }
}

pub fn Transfers.acknowledge(edit self, name: Name, number: Int, van: Name) {
  // It counts exactly when it comes from one of the transfer's drivers, and quotes its number.
  claim succeeds
    == ((old @pending).get(name) is some(was) and was.concerns(van) and was.number == number)
  claim if succeeds { not @awaits(name, van) }
  claim if fails reason {
    reason
      == if (old @pending).get(name) is some(was) and was.concerns(van) { :stale } else { :missing }
  }

  // A driver acknowledges one transfer, and only for themselves.
  claim every delegate: Name, other: Name {
    if delegate != name or other != van {
      @awaits(delegate, other) == (old self).awaits(delegate, other)
    }
  }

  // The transfer isn't pending once there's nobody to wait for.
  claim if succeeds and @pending.get(name) is some(left) { not left.awaiting.is_empty() }

  transfer = @pending.get(name) else fail Rejection.missing
  if not transfer.concerns(van) { fail Rejection.missing }
  if transfer.number != number { fail Rejection.stale }

  awaiting = transfer.awaiting.filter(other => other != van)
  if awaiting.is_empty() {
    @pending.swap_remove(name)
  } else {
    @pending[name] = Transfer { ..transfer, awaiting }
  }
}

// Acknowledges every transfer that awaits this van, and has that number or a lower one.
pub fn Transfers.acknowledge_up_to(edit self, number: Int, van: Name) {
  claim succeeds

  // A driver acknowledges only for themselves, and a later transfer still waits for them.
  claim every name: Name, other: Name {
    @awaits(name, other)
      == ((old @pending).get(name) is some(was)
        and was.awaiting.has(other)
        and (other != van or was.number > number))
  }

  before = copy @pending
  for name, transfer in before {
    invariant every other: Name {
      if _rest.has(other) { @pending.get(other) == (old @pending).get(other) }
    }

    invariant every delegate: Name, other: Name {
      @awaits(delegate, other)
        == ((old @pending).get(delegate) is some(was)
          and was.awaiting.has(other)
          and (other != van or was.number > number or _rest.has(delegate)))
    }

    if transfer.number <= number and transfer.awaiting.has(van) {
      @acknowledge(name, transfer.number, van)
    }
  }
}
