// The terms and lemmas that only the proofs about links and sweeps use.
part of chains

spec fn comes_before(call: LinkId?, position: Int) -> Bool {
  if call is some(id) { Int(id) < position } else { true }
}

spec fn stored_openings(links: [Link], call: LinkId?) -> [Opening] {
  decreases if call is some(id) { Int(id) + 1 } else { 0 }

  id = call else return []
  link = links.get(Int(id)) else return []
  if not comes_before(link.caller, Int(id)) { return [] }
  stored_openings(links, link.caller)
    + [Opening { site: link.site, bytes_before: link.bytes_before }]
}

spec fn Chains.is_link_of(self, link: LinkId?, call: Call) -> Bool {
  link is some(id) and call.serial == @first_serial + Int(id)
}

proof fn links_give_calls(store: Chains, calls: [Call], base: u32, count: Int, last: LinkId?) {
  require 1 <= count <= calls.size, store.is_link_of(last, calls[count - 1])
  require store.knows(calls, base)

  claim stored_openings(store.links, last) == openings_of(calls, base)[..count]

  if count > 1 and last is some(id) {
    links_give_calls(store, calls, base, count - 1, store.links[Int(id)].caller)
  }
}

spec fn is_marked(is_used: [Bool], call: LinkId?) -> Bool {
  if call is some(id) { is_used.get(Int(id)) == true } else { true }
}

spec fn has_callers(links: [Link], is_used: [Bool]) -> Bool {
  every at, link in links {
    if is_used.get(at) == true { is_marked(is_used, link.caller) }
  }
}

// Whether each used link that has been given a new id is in `kept` there, with its caller's new id.
spec fn are_copies(links: [Link], is_used: [Bool], kept: [Link], new_ids: [LinkId?]) -> Bool {
  every at, moved in new_ids {
    comes_before(moved, kept.size)
      and if is_used.get(at) == true {
        moved is some(id)
          and links.get(at) is some(link)
          and kept[Int(id)].site == link.site
          and kept[Int(id)].bytes_before == link.bytes_before
          and if link.caller is some(caller) {
            new_ids.get(Int(caller)) is some(renamed) and kept[Int(id)].caller == renamed
          } else {
            kept[Int(id)].caller is none
          }
      }
  }
}

proof fn copies_give_same_calls(
  links: [Link],
  is_used: [Bool],
  kept: [Link],
  new_ids: [LinkId?],
  call: LinkId?,
  moved: LinkId?,
) {
  require new_ids.size == links.size, is_used.size == links.size
  require has_callers(links, is_used), are_copies(links, is_used, kept, new_ids)
  require every at, link in links { comes_before(link.caller, at) }
  require every at, link in kept { comes_before(link.caller, at) }
  require is_marked(is_used, call)
  require if call is some(id) { moved == new_ids[Int(id)] } else { moved is none }
  decreases if call is some(id) { Int(id) + 1 } else { 0 }

  claim stored_openings(kept, moved) == stored_openings(links, call)

  if call is some(id) and moved is some(copy_id) {
    copies_give_same_calls(
      links,
      is_used,
      kept,
      new_ids,
      links[Int(id)].caller,
      kept[Int(copy_id)].caller,
    )
  }
}
