// Reads the callers' tokens from TOKENS.
import json
import settings
import server/config
import /share/wire

// The library takes more than a MIRROR line can carry, so this refuses those tokens first.
pub fn from_env() -> config.Tokens {
  if settings.secret("TOKENS") is some(given)
      and not listed_in(Str(given.expose())).all(token => can_sign_in(token)) {
    fail config.invalid(
      "TOKENS",
      "a token may have at most 1,017 bytes, and no spaces or control characters",
    )
  }

  config.tokens_from_env("TOKENS")
}

// The library only keeps hashes, so its two forms are read here too. It refuses what's malformed.
fn listed_in(setting: Str) -> List<Text> {
  if setting.trim_start().starts_with("\{") {
    return (json.try_decode<Map<Text, Text>>(setting) else return []).keys()
  }

  setting.split(',').filter_map(pair => pair.cut(':').1.map(token => Text(token)))
}

fn can_sign_in(token: Str) -> Bool {
  line = "MIRROR {token}"
  line.size <= wire.max_hello_size and wire.parse_request(line) is some(:hello(_))
}
