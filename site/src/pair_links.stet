// The links that the map of pairs and the guesses give to a pair that's been written out.
import ../../share/expression { Expression }

pub data PairLink { address: Href, label: Text }

// Leads to a posted expression that has the pair.
pub fn link_to_read(plain: Expression, poll_id: Str) -> PairLink {
  PairLink { address: "/expressions/{poll_id}", label: "Read {plain.text()}" }
}

// Leads to the inventor's form, with the pair filled in.
pub fn link_to_ask(plain: Expression) -> PairLink {
  text = plain.text()
  PairLink { address: "/expressions?suggested={text}", label: "Ask about {text}" }
}
