// Who may use the server. Only this module can say that a client has signed in.
import net
import server/auth_throttle
import server/config
import ./rejection { Rejection }

pub type Role = clerk | supervisor

pub type Roster { clerks: config.Tokens, supervisors: config.Tokens }
  // No clerk's token is also a supervisor's.
  claim not @clerks.overlaps(@supervisors)

pub type User { name: Text, role: Role }

// A function that takes one of these can't be reached by a clerk.
pub check Supervisor { pub name: Text }

pub fn Roster.from_environment() -> Roster {
  clerks = config.tokens_from_env("CLERKS")
  supervisors = config.tokens_from_env("SUPERVISORS")
  if clerks.overlaps(supervisors) {
    fail config.invalid("CLERKS", "one of its tokens is also in SUPERVISORS")
  }

  Roster { clerks, supervisors }
}

pub fn Roster.sign_in(self, socket: net.Conn, role: Role, token: Str) -> User {
  // A client gets a role only for a token on that role's own list.
  claim before auth_throttle.verify_token_text(_, given, tokens) {
    given == token and identical(tokens, if role is :supervisor { @supervisors } else { @clerks })
  }

  claim if succeeds {
    result.is_supervisor() == (role is :supervisor)
      and auth_throttle.verify_token_text returned :valid(_)
  }

  outcome = match role {
    :clerk => auth_throttle.verify_token_text(socket, token, @clerks)
    :supervisor => auth_throttle.verify_token_text(socket, token, @supervisors)
  }

  match outcome {
    :valid(name) => User { name, role }
    :invalid => fail Rejection.bad_token
    :try_later => fail Rejection.throttled
  }
}

pub spec fn User.is_supervisor(self) -> Bool { @role is :supervisor }

pub fn User.as_supervisor(self) -> Supervisor {
  claim succeeds == (@role is :supervisor)

  if @role is not :supervisor { fail Rejection.forbidden }
  Supervisor { name: @name }
}
