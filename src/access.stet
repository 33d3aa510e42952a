// Who is on a connection. Gateways report and operators read, and neither can do the other's job.
import net
import server/auth_throttle
import server/config
import ./rejection { Rejection }
import ./reports { Name }

pub type Caller = gateway(Name) | operator(Name)

pub type Tokens { gateways: config.Tokens, operators: config.Tokens }

pub fn read_tokens() -> Tokens {
  gateways = config.tokens_from_env("GATEWAY_TOKENS")
  operators = config.tokens_from_env("OPERATOR_TOKENS")
  if (gateways.names() + operators.names()).any(name => Name.of(name) is none) {
    fail config.exit_error(2, "a token's name must be 1 to 32 of a-z, 0-9, - and _")
  }

  Tokens { gateways, operators }
}

// The client names its role, so that a token is tried against one table. A miss in the other would
// count against its address.
pub type Role = gateway | operator

pub fn Tokens.sign_in(self, socket: net.Conn, role: Role, token: Str) -> Caller {
  match role {
    :gateway => :gateway(owner_of(socket, token, @gateways))
    :operator => :operator(owner_of(socket, token, @operators))
  }
}

fn owner_of(socket: net.Conn, token: Str, tokens: config.Tokens) -> Name {
  match auth_throttle.verify_token_text(socket, token, tokens) {
    :valid(name) => Name.of(name) else panic("read_tokens checked the names")
    :invalid => fail Rejection.denied
    :try_later => fail Rejection.busy
  }
}
