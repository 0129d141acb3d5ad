// Stores the chain of calls that was in progress at each of the gauge's peaks.
//
// Chains that begin alike share their links, and a call that's in progress remembers its link. So
// saving a chain costs no more than the calls that were made since the last. Now and then, a sweep
// drops the links that no chain has any more.
import ./firmware { Pc }
import ./peak { Frame, Opening, Peak, are_frames_of, bytes_on_entry, ends_at }

part proofs/chains

type LinkId = index of Chains.links
data Link { caller: LinkId?, site: Pc, bytes_before: u32 }

pub type Chains {
  // The last link of each chain, or none if it has no calls. Chain n is behind the gauge's peak n.
  innermost: List<LinkId?> = [],
  links: List<Link> = [],
  link_ids: Map<Link, LinkId> = Map(),
  // A link's serial number is this plus its position. A sweep moves the links that it keeps, and
  // gives them numbers that have never been used. So an earlier number just finds nothing.
  first_serial: Size = 0,
  links_kept: Size = 0,  // How many the last sweep left.
}
  claim every at, link in @links { comes_before(link.caller, at) }
  claim every call in @innermost { comes_before(call, @links.size) }
  claim every link, id in @link_ids { Int(id) < @links.size and @links[id] == link }
  claim every method { @extends(old self) }

// A call that's in progress. Once it has been saved, `serial` is the number of its link.
pub type Call { pub readonly site: Pc, pub readonly depth_before: u32, serial: Int = unsaved }

// This is below every serial number, so it finds no link.
const unsaved = -1

pub fn Call.new(site: Pc, depth_before: u32) -> Call { Call { site, depth_before } }

pub fn Chains.new() -> Chains { Chains {} }

// How much is stored. The tests of memory use this.
pub fn Chains.link_count(self) -> Size { @links.size }

// Adds a chain that has no calls.
pub fn Chains.add(edit self) {
  claim @count() == (old self).count() + 1 and @keeps_others(old self, (old self).count())

  @innermost.push(none)
}

// Replaces a chain with the calls of a task or handler that started at the depth `base`.
pub fn Chains.save(edit self, chain: Size, edit calls: List<Call>, base: u32) {
  proved require chain < @count(), @knows(calls, base)

  claim @openings(chain) == openings_of(calls, base)
  claim @count() == (old self).count() and @keeps_others(old self, chain)
  claim @knows(calls, base) and openings_of(calls, base) == openings_of(old calls, base)

  if @is_due_for_sweep() { @sweep() }
  last = @link(edit calls, base)
  @innermost[chain] = last
}

// Gives a link to each call that has none, and returns the last call's.
fn Chains.link(edit self, edit calls: List<Call>, base: u32) -> LinkId? {
  proved require @knows(calls, base)

  claim comes_before(result, @links.size)
    and stored_openings(@links, result) == openings_of(calls, base)
  claim @innermost == old @innermost and (old @links).is_prefix_of(@links)
  claim @knows(calls, base) and openings_of(calls, base) == openings_of(old calls, base)

  var linked = calls.size
  while linked > 0 and @link_of(calls[linked - 1]) is none { linked -= 1 }

  var caller: LinkId? = if linked > 0 { @link_of(calls[linked - 1]) } else { none }
  for at in linked..calls.size {
    invariant every later in at..calls.size { calls[later].serial < @first_serial }
    invariant if at == 0 { caller is none } else { @is_link_of(caller, calls[at - 1]) }

    edit call = calls[at]
    id = @id_of(Link { caller, site: call.site, bytes_before: call.depth_before - base })
    call.serial = @first_serial + Int(id)
    caller = id
  }

  proof if calls.size > 0 { links_give_calls(self, calls, base, calls.size, caller) }

  caller
}

// Returns none if the call hasn't been saved since the last sweep.
fn Chains.link_of(self, call: Call) -> LinkId? {
  if call.serial < @first_serial { none } else { LinkId.at(@links, call.serial - @first_serial) }
}

fn Chains.id_of(edit self, link: Link) -> LinkId {
  proved require comes_before(link.caller, @links.size)

  claim Int(result) < @links.size and @links[result] == link and (old @links).is_prefix_of(@links)
  claim @innermost == old @innermost and @first_serial == old @first_serial

  if @link_ids.get(link) is some(id) { return id }
  @links.push(link)
  id = LinkId.at(@links, @links.size - 1)
  @link_ids[link] = id
  id
}

// Waiting this long means that the links added since the last sweep pay for the next.
fn Chains.is_due_for_sweep(self) -> Bool { @links.size > 2 * @links_kept + @innermost.size }

// Drops the links that aren't in any chain.
fn Chains.sweep(edit self) {
  claim @count() == (old self).count()
  claim every chain in 0..@count() { @openings(chain) == (old self).openings(chain) }

  earlier = replace(edit @links, [])
  is_used = used_links(earlier, @innermost)
  @link_ids.clear()
  var new_ids = List<LinkId?>()
  for at, link in earlier {
    invariant new_ids.size == at and are_copies(earlier, is_used, @links, new_ids)

    if is_used[at] {
      moved = Link { ..link, caller: new_id(new_ids, link.caller) }
      @links.push(moved)
      id = LinkId.at(@links, @links.size - 1)
      @link_ids[moved] = id
      new_ids.push(id)
    } else {
      new_ids.push(none)
    }
  }

  @innermost = @innermost.map(call => new_id(new_ids, call))
  prove every chain, call in old @innermost {
    stored_openings(@links, @innermost[chain]) == stored_openings(earlier, call)
  } by {
    copies_give_same_calls(earlier, is_used, @links, new_ids, call, @innermost[chain])
  }

  @first_serial += earlier.size
  @links_kept = @links.size
}

fn used_links(links: [Link], innermost: [LinkId?]) -> List<Bool> {
  proved require every at, link in links { comes_before(link.caller, at) }

  claim result.size == links.size and has_callers(links, result)
  claim every call in innermost { is_marked(result, call) }

  var is_used = List.filled(links.size, false)
  for call in innermost {
    if call is some(id) { is_used[Int(id)] = true }
  }

  for at, link in reverse links {
    if is_used[at] and link.caller is some(id) { is_used[Int(id)] = true }
  }

  is_used
}

fn new_id(new_ids: [LinkId?], call: LinkId?) -> LinkId? { new_ids[Int(try call)] }

// Divides a peak's bytes among the calls of its chain, outermost first.
pub fn Chains.frames(self, chain: Size, peak: Peak) -> List<Frame> {
  claim result.sum(frame => frame.bytes) == peak.bytes
  claim are_frames_of(result, peak, @openings(chain))

  spec calls = @openings(chain)
  var frames = List<Frame>(), pc = peak.pc, bytes_left = peak.bytes, call = @innermost[chain]
  while call is some(id) {
    invariant frames.sum(frame => frame.bytes) + bytes_left == peak.bytes
    invariant stored_openings(@links, call).size + frames.size == calls.size
    invariant stored_openings(@links, call).is_prefix_of(calls)
    invariant ends_at(peak, calls, calls.size - frames.size, pc, bytes_left)
    invariant every at, frame in frames {
      ends_at(
        peak,
        calls,
        calls.size - at,
        frame.pc,
        calls[calls.size - at - 1].bytes_before + frame.bytes,
      )
    }

    link = @links[id]
    frames.push(Frame { pc, bytes: bytes_left - link.bytes_before })
    (pc, bytes_left, call) = (link.site, link.bytes_before, link.caller)
  }

  saved = bytes_on_entry(peak.context)
  frames.push(Frame { pc, bytes: bytes_left - saved })
  if saved > 0 { frames.push(Frame { pc: none, bytes: saved }) }

  frames.reverse()
  frames
}

// The rest of this file has the terms that callers' claims use.

pub spec fn Chains.count(self) -> Int { @innermost.size }

// The calls that are stored for a chain, outermost first.
pub spec fn Chains.openings(self, chain: Int) -> [Opening] {
  last = @innermost.get(chain) else return []
  stored_openings(@links, last)
}

// The same for calls that are in progress.
pub spec fn openings_of(calls: [Call], base: u32) -> [Opening] {
  calls.map(call => Opening { site: call.site, bytes_before: call.depth_before - base })
}

pub spec fn Chains.keeps_others(self, before: Chains, changed: Int) -> Bool {
  every chain in 0..before.count() {
    chain == changed or @openings(chain) == before.openings(chain)
  }
}

// Whether this can be a later state of the store, in which no serial number has a new meaning.
pub spec fn Chains.extends(self, earlier: Chains) -> Bool {
  earlier.first_serial + earlier.links.size <= @first_serial
    or (earlier.first_serial == @first_serial and earlier.links.is_prefix_of(@links))
}

// Whether each call's serial number finds its own link, or nothing.
pub spec fn Chains.knows(self, calls: [Call], base: u32) -> Bool {
  every at, call in calls {
    if call.serial >= @first_serial {
      @links.get(call.serial - @first_serial) is some(link)
        and link.site == call.site
        and link.bytes_before == call.depth_before - base
        and if at == 0 { link.caller is none } else { @is_link_of(link.caller, calls[at - 1]) }
    }
  }
}
