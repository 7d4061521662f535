// Lets other tests act as someone without a connection or a token.
pub fn caller_for_test(name: Name, role: Role) -> Caller { Caller { name, role } }
