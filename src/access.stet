// Who may do what.
import ./protocol { Command }
import ./terms { Name }

pub type Role = coordinator | greeter | driver(van: Name)

// Returns the role of a name in TOKENS. That's "coordinator", "greeter", "greeter-WHO" or
// "driver-VAN".
pub fn role_of(account: Str) -> Role? {
  match account.cut('-') {
    ("coordinator", none) => :coordinator
    ("greeter", _) => :greeter
    ("driver", some(van)) => :driver(try Name.of(van.lower_ascii()))
    else => none
  }
}

pub fn Role.sees_whole_board(self) -> Bool { self is :coordinator | :greeter }

pub fn Role.may_see(self, van: Name) -> Bool { @sees_whole_board() or self == :driver(van) }

pub fn Role.may_run(self, command: Command) -> Bool {
  // The same rules by role, so that a new command is closed to greeters and drivers until it's
  // listed here.
  claim if self is :coordinator {
    result == (command is not :acknowledge(..) | :acknowledge_up_to(_))
  }

  claim if self is :greeter {
    result
      == (command is :delay(..) | :rebook(..) | :bags(..) | :board(..) | :depart(_) | :back(..))
  }

  claim if self is :driver(own) {
    result == match command {
      :board(_, run) | :depart(run) => run.van == own
      :back(van, _) | :off(van, _) | :on(van, _) => van == own
      else => command is :acknowledge(..) | :acknowledge_up_to(_)
    }
  }

  match command {
    :day(_) | :van(..) | :flight(..) | :delegate(..) | :cancel(_) | :plan => self is :coordinator
    :delay(..) | :rebook(..) | :bags(..) => self is :coordinator | :greeter
    :board(_, run) | :depart(run) => @may_see(run.van)
    :back(van, _) => @may_see(van)
    :off(van, _) | :on(van, _) => self is :coordinator or self == :driver(van)
    :acknowledge(..) | :acknowledge_up_to(_) => self is :driver(_)
  }
}

test role_of {
  "coordinator"    => :coordinator
  "greeter-amy"    => :greeter
  "driver-Big-Red" => :driver("big-red")
  "driver"         => none
  "driver-"        => none
  "pilot"          => none
}
