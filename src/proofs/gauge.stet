// Lemmas about the chains of calls that the gauge stores.
part of gauge

// The calls that are stored for a peak stay as they were, until a higher peak replaces it.
pub proof fn calls_are_kept(earlier: Gauge, later: Gauge, at: Size) {
  require later.follows(earlier), at < earlier.peaks.size
  require later.peaks[at].bytes == earlier.peaks[at].bytes

  claim later.openings(later.peaks[at]) == earlier.openings(earlier.peaks[at])
}

proof fn links_give_calls(links: [Link], calls: [Call], base: u32, count: Int) {
  require 1 <= count <= calls.size, calls[count - 1].link is not none
  require are_linked(links, calls, base)
  require every at, link in links { comes_before(link.caller, at) }

  claim stored_openings(links, calls[count - 1].link) == openings_of(calls, base)[..count]

  if count > 1 { links_give_calls(links, calls, base, count - 1) }
}

proof fn copies_give_same_calls(
  links: [Link],
  is_used: [Bool],
  kept: [Link],
  new_ids: [LinkId?],
  call: LinkId?,
  moved: LinkId?,
) {
  require new_ids.size == links.size, is_used.size == links.size
  require has_callers(links, is_used), are_copies(links, is_used, kept, new_ids)
  require every at, link in links { comes_before(link.caller, at) }
  require every at, link in kept { comes_before(link.caller, at) }
  require is_marked(is_used, call)
  require if call is some(id) { moved == new_ids[Int(id)] } else { moved is none }
  decreases if call is some(id) { Int(id) + 1 } else { 0 }

  claim stored_openings(kept, moved) == stored_openings(links, call)

  if call is some(id) and moved is some(copy_id) {
    copies_give_same_calls(
      links,
      is_used,
      kept,
      new_ids,
      links[Int(id)].caller,
      kept[Int(copy_id)].caller,
    )
  }
}
