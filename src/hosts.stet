// Reads who the hosts are, and makes sure that each of them could join.
import json
import settings
import server/config { Tokens }
import ./name { Name }

// With the longest pace, a greeting then still fits in a line.
const max_token_size = 1000

pub fn read_tokens() -> Tokens {
  // The library only keeps a hash of each token, so they have to be read here too.
  if settings.secret("HOST_TOKENS") is some(secret) {
    for (name, token) in listed(secret.expose()) { check_token(name, token) }
  }

  config.tokens_from_env("HOST_TOKENS")
}

fn check_token(name: Str, token: Str) {
  if token.size <= max_token_size and not token.bytes.any(byte => byte.is_space()) { return }
  host = host_name(name)
  fail config.invalid("HOST_TOKENS", "{host} needs a token with no spaces, of at most 1,000 bytes")
}

// Returns each name with its token, from either of the library's forms.
fn listed(setting: Str) -> List<(Text, Text)> {
  if not setting.trim_start().starts_with("\{") {
    return setting.split(',').filter_map(pair => {
      (name, token) = pair.cut(':')
      (copy name, copy (try token))
    })
  }

  // The parser's own error could quote a token.
  names = json.decode_strict<Map<Text, Text>>(setting) catch _ {
    fail config.invalid("HOST_TOKENS", "its JSON form has to map each token to a name, in UTF-8")
  }

  names.map((token, name) => (copy name, copy token))
}

pub fn host_name(name: Str) -> Name {
  Name.of(name) else fail config.exit_error(2, "a name in HOST_TOKENS is 1 to 32 of a-z, 0-9 and _")
}
