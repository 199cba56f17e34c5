// Why a request was rejected. The client gets "ERR", the case's name and its message.
pub table Rejection | message: Str {
  unknown           | "there's no such command"
  args              | "that's the wrong number of arguments"
  bad               | "an argument is malformed or out of range"
  forbidden         | "your role may not do that"
  missing           | "the board has nothing by that name"
  exists            | "that name is taken"
  full              | "the board has no room for another"
}
