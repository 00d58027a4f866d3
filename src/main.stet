// feed-relay --listen HOST:PORT --site FILE [--silence-limit 5s]
//
// Passes a fish farm's machines between the barge and the shore desks. TOKENS has a `name:token`
// pair for each desk and machine.

import cli
import json
import net
import settings
import tasks
import server/config
import server/listener
import ./hub { Shared }
import ./site { Site, SiteFile }
import ./talk

data Options is cli.Cli {
  listen: net.Address,           // where machines and desks dial in
  site: cli.File,                // the JSON file that lists the machines and their pipes
  silence_limit: Duration = 5s,  // a desk or a machine that sends no line for this long is lost
}

// The exit code is 2 for a bad option, site file or TOKENS, and 1 for any other failure.
fn main() {
  options = cli.read<Options>("feed-relay")
  if options.silence_limit <= 0s {
    fail config.invalid("--silence-limit", "it has to be over 0")
  }

  site = Site(settings.json_file<SiteFile>(options.site.path()))
  tokens = read_tokens(site)

  with Shared = hub.new(site) {
    has_listened = listener.serve(
      options.listen.host,
      options.listen.port,
      talk.options(options.silence_limit),
      port => Console.line("listening on {options.listen.line_with_port(port)}"),
      connection => talk.handle_connection(edit connection, site, tokens),
      talk.send_goodbye,
      background: hub.keep_time,
    )
    if not has_listened { tasks.quit(1) }
  }
}

// A missing or useless token is better found now than when the barge needs to send a stop.
fn read_tokens(site: Site) -> config.Tokens {
  for (name, token) in listed_tokens() {
    if site.find_client(name) is not none and not talk.fits_in_hello(name, token) {
      fail config.invalid("TOKENS", "the token for {name} has to be one word that fits in a hello")
    }
  }

  tokens = config.tokens_from_env("TOKENS")
  for name in site.client_names() {
    if not tokens.has(name) { fail config.invalid("TOKENS", "it has no token for {name}") }
  }

  tokens
}

// Returns each name and its token, since `config.Tokens` keeps only their hashes. It leaves out
// what can't be read, which `config.tokens_from_env` refuses.
fn listed_tokens() -> List<(Text, Text)> {
  secret = settings.secret("TOKENS") else return []
  text = "{secret.expose()}"
  if json.try_decode<Map<Text, Text>>(text) is some(names) {
    return names.map((token, name) => (name, token))
  }

  text.split(',').filter_map(pair => {
    (name, token) = pair.cut(':')
    ("{name}", "{try token}")
  })
}
