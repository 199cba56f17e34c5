// The moves between vans that drivers have yet to acknowledge.
import server/store
import ./rejection { Rejection }
import ./terms { Name }

pub data Transfer {
  number: Int,  // A driver quotes this, so that they can't acknowledge a move they haven't seen.
  from: Name,
  to: Name,
  awaiting: List<Name>,  // The vans whose drivers haven't acknowledged it.
}

pub fn Transfer.concerns(self, van: Name) -> Bool {
  van == @from or van == @to or @awaiting.has(van)
}

// A delegate has at most one pending transfer, which is their latest.
pub type Transfers { pub readonly pending: Map<Name, Transfer> = Map(), last_number: Int = 0 }

pub Transfers is store.Row

pub fn Transfers.new() -> Transfers { Transfers {} }

pub fn Transfers.awaits(self, name: Name, van: Name) -> Bool {
  @pending.get(name) is some(transfer) and transfer.awaiting.has(van)
}

// If the delegate's last transfer is still pending, the new one waits for its drivers too.
pub fn Transfers.record(edit self, name: Name, from: Name, to: Name) {
  var awaiting: List<Name> = copy @pending.get(name)?.awaiting else []
  awaiting.push_unique(from)
  awaiting.push_unique(to)
  @last_number += 1
  @pending[name] = Transfer { number: @last_number, from, to, awaiting }
}

pub fn Transfers.acknowledge(edit self, name: Name, number: Int, van: Name) {
  transfer = @pending.get(name) else fail Rejection.missing
  if not transfer.concerns(van) { fail Rejection.missing }
  if transfer.number != number { fail Rejection.stale }

  awaiting = transfer.awaiting.filter(other => other != van)
  if awaiting.is_empty() {
    @pending.swap_remove(name)
  } else {
    @pending[name] = Transfer { ..transfer, awaiting }
  }
}
