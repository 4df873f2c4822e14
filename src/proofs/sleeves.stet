// Why a survey finds exactly the contacts that are joined to a sleeve.

part of sleeves

// Walks back from a link to the cloth.
spec fn chain_to(links: [Point], at: Int) -> [Point] {
  decreases at

  if not 0 <= at < links.size { return [] }
  earlier = links[..at].find_where(link => is_step(link, links[at])) else return [links[at]]
  chain_to(links, earlier) + [links[at]]
}

// In a list where each link is cloth or a step from an earlier one, every link is joined.
proof fn has_chain(sleeves: Sleeves, contacts: [Point], links: [Point], at: Int) {
  require 0 <= at < links.size <= Size.max_items()
  require every link in links { contacts.has(link) }
  require every each in 0..links.size { sleeves.covers(links[each]) or follows_a_link(links, each) }

  decreases at

  spec chain = chain_to(links, at)
  claim 0 < chain.size <= at + 1 and chain[chain.size - 1] == links[at]
  claim sleeves.is_chain(chain, contacts)
  claim sleeves.is_joined(links[at], contacts)

  if links[..at].find_where(link => is_step(link, links[at])) is some(earlier) {
    has_chain(sleeves, contacts, links, earlier)
  }
}

// A list that has the cloth, and every contact that's a step from one of its own, has every chain.
proof fn holds_whole_chain(sleeves: Sleeves, chain: [Point], contacts: [Point], joined: [Point]) {
  require every contact in contacts {
    if sleeves.covers(contact) { joined.has(contact) }
  }

  require every link in joined, contact in contacts {
    if is_step(link, contact) { joined.has(contact) }
  }

  claim if sleeves.is_chain(chain, contacts) { chain.all(link => joined.has(link)) }

  if chain.size > 1 {
    holds_whole_chain(sleeves, chain[..chain.size - 1], contacts, joined)
  }
}
