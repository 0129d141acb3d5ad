// Lemmas about the chains of calls that the gauge stores.
part of gauge

// The calls that are stored for a peak stay as they were, whatever is recorded later.
pub proof fn calls_are_kept(earlier: Gauge, later: Gauge, peak: Peak) {
  require later.follows(earlier), earlier.peaks.has(peak)

  claim later.openings(peak) == earlier.openings(peak)
}

proof fn links_give_calls(links: [Link], calls: [Call], base: u32, count: Int) {
  require 1 <= count <= calls.size, calls[count - 1].link is not none
  require are_linked(links, calls, base)
  require every at, link in links { comes_before(link.caller, at) }

  claim stored_openings(links, calls[count - 1].link) == openings_of(calls, base)[..count]

  if count > 1 { links_give_calls(links, calls, base, count - 1) }
}
