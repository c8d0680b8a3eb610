// Decides who may connect. Anyone who's let in may use every house.
import json { Json }
import net
import settings
import server/auth_throttle
import server/config
import server/listener
import ./protocol

const max_line_size = 4_096

// Returns none if there's no sign-in, which is only allowed where other machines can't connect.
pub fn read_tokens(address: net.Address) -> config.Tokens? {
  if settings.has("TOKENS") { return config.tokens_from_env("TOKENS") }
  if net.is_loopback(address.host) { return none }
  fail config.exit_error(2, "set TOKENS to listen where other machines can connect")
}

data Greeting is Json { token: Text }

// Reads the connection's first line and replies to it. Returns whether it held a valid token.
pub fn admit(edit connection: listener.Connection, tokens: config.Tokens) -> Bool {
  claim if succeeds {
    result == (auth_throttle.verify_token_text returned :valid(_))
  }

  claim before auth_throttle.verify_token_text(_, _, known) { identical(known, tokens) }

  connection.mark_idle()
  greeting = json.try_decode<Greeting>(connection.read_line(max_line_size).utf8_lossy())
  outcome = auth_throttle.verify_token_text(connection.socket, greeting?.token else "", tokens)
  reply: protocol.Reply = match outcome {
    :valid(_) => :signed_in
    :invalid => protocol.refused(:bad_token)
    :try_later => protocol.refused(:busy)
  }

  connection.send(protocol.reply_line(none, reply))
  outcome is :valid(_)
}
