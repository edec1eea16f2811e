// Who may sign in.
import json
import settings
import server/config

// Calls are kept under their plumber's name, so two who shared one could end each other's repairs.
pub fn read_tokens() -> config.Tokens {
  tokens = config.tokens_from_env("TOKENS")

  // `tokens` doesn't say how many a name has, so they're counted in the text that it was read from.
  listed = settings.secret("TOKENS") else panic("TOKENS has just been read")
  var seen = Set<Text>()
  for name in owners(listed.expose()) {
    if not seen.add(name) {
      fail config.invalid(
        "TOKENS",
        "{name} has more than one token. Give each plumber their own name",
      )
    }
  }

  tokens
}

// Returns the name for each token of a valid TOKENS, in either of its forms.
fn owners(listed: Str) -> List<Text> {
  if not listed.trim_start().starts_with("\{") {
    return listed.split(',').map(pair => "{pair.cut(':').0}")
  }

  // The error is dropped, since it could quote a token.
  names = json.decode<Map<Text, Text>>(listed) catch _ {
    fail config.invalid("TOKENS", "it isn't a JSON object of names")
  }

  names.values()
}
