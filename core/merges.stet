// Prices merges of two groups, and makes them.

part of graph

// Merges two groups if that lowers the number of entries, and returns whether it did.
pub fn Graph.try_merge(edit self, g: Id, h: Id) -> ignorable Bool {
  proved require g != h
  claim @has_only_merged(old self)
  claim if (old self).has_shortest_forms() {
    result == ((old self).true_saving(g, h) > 0)
      and @entry_count() == (old self).entry_count() - max((old self).true_saving(g, h), 0)
  }

  claim if result { @encoding.groups.has_joined(old @encoding.groups, g, h) }
  claim if not result { identical(self, old self) }

  if @merge_saving(g, h) is none { return false }
  proof saving_has_no_order(self, g, h)
  proof if @has_shortest_forms() {
    merge_needs_edges(self, g, h)
    merge_needs_edges(self, h, g)
  }

  (kept, gone) = @heavier_first(g, h)
  @merge_at_any_cost(kept, gone)
  true
}

// The number of entries that merging two groups would save, or none unless it would save some. It
// scans the close partners of just one group, whichever is less work, so a hub is cheap to compare
// with, and so are two large groups with many stray edges.
pub fn Graph.merge_saving(self, g: Id, h: Id) -> Int? {
  proved require g != h
  claim if result is some(saving) { saving > 0 }
  claim if @has_shortest_forms() { (result else 0) == max(@true_saving(g, h), 0) }

  (scanned, unscanned) = if @close_work(g) < @close_work(h) { (g, h) } else { (h, g) }
  start = @merging_within(g, h)
  var saving = start
  close = @close_partners(scanned)
  spec var done: [Id] = []
  for at, other in close {
    invariant saving == start + done.sum(id => @saving_outside(g, h, id)) and done == close[..at]

    if other != g and other != h { saving += @merging_toward(g, h, other) }
    spec done = done + [other]
  }

  // Where the scanned group has few edges or none, a list stays a list and a link costs at least
  // one more entry, so the saving can only fall from here.
  linked = @encoding.links.rows[unscanned]
  for other in linked {
    invariant saving == start + done.sum(id => @saving_outside(g, h, id))
      and done.all_distinct(id => id)
    invariant every id: Id {
      done.has(id) == (close.has(id) or (linked.has(id) and not _rest.has(id)))
    }

    if saving <= 0 { break }
    if @is_close(scanned, other) { continue }
    if other != g and other != h { saving += @merging_toward(g, h, other) }
    spec done = done + [other]
  }

  proof if @has_shortest_forms() {
    merging_the_rest_saves_nothing(self, g, h, scanned, unscanned, done)
  }

  if saving > 0 { saving } else { none }
}

// The entries that two groups save by merging, among the edges that would be inside them.
fn Graph.merging_within(self, g: Id, h: Id) -> Int {
  claim result == @saving_inside(g, h)

  @entries(g, g) + @entries(g, h) + @entries(h, h) - @merged_inside(g, h).entries()
}

// The entries that two groups save toward some third one, by merging. The loops leave out g and h
// themselves, since testing for them here made a search run about 2% more instructions.
fn Graph.merging_toward(self, g: Id, h: Id, other: Id) -> Int {
  claim result == @saving_with(g, h, other)

  @block(g, other).saving_with(@block(h, other))
}

// Moves `gone` into `kept`, to set up saved groups before there are any edges. Once there are some,
// other modules can only merge by `try_merge`, which has to save an entry.
pub fn Graph.merge_while_edgeless(edit self, kept: Id, gone: Id) {
  require kept != gone, kept < @encoding.node_count(), gone < @encoding.node_count()
  proved require @encoding.has_no_edges()
  claim @encoding.groups.has_joined(old @encoding.groups, kept, gone)
  claim every node, group in old @encoding.groups.group_of {
    @group_of(Id(node)) == if group == gone { kept } else { group }
  }

  claim @encoding.has_same_edges(old @encoding)
  claim if (old self).has_shortest_forms() { @has_shortest_forms() }

  claim if (old self).has_shortest_forms() {
    @entry_count() == (old self).entry_count() - (old self).true_saving(kept, gone)
  }

  @merge_at_any_cost(kept, gone)
}

// Moves `gone` into `kept`. That may add entries, since a move may have saved more by its split.
fn Graph.merge_at_any_cost(edit self, kept: Id, gone: Id) {
  require kept != gone, kept < @encoding.node_count(), gone < @encoding.node_count()
  claim @encoding.groups.has_joined(old @encoding.groups, kept, gone)
  claim every node, group in old @encoding.groups.group_of {
    @group_of(Id(node)) == if group == gone { kept } else { group }
  }

  claim @encoding.has_same_edges(old @encoding)
  claim if (old self).has_shortest_forms() { @has_shortest_forms() }

  claim if (old self).has_shortest_forms() {
    @entry_count() == (old self).entry_count() - (old self).true_saving(kept, gone)
  }

  @link_as_merged(kept, gone)
  @encoding.merge(kept, gone)
  @tally.merge(kept, gone)
  proof if (old self).has_true_counts() { merge_keeps_counts(old self, self, kept, gone) }
  proof links_after_merge(old self, self, kept, gone)
  proof if (old self).has_shortest_forms() { merge_saves(old self, self, kept, gone) }
}

// Gives `kept` the links that it will need once `gone` has joined it.
fn Graph.link_as_merged(edit self, kept: Id, gone: Id) {
  claim identical(@encoding.groups, old @encoding.groups) and identical(@tally, old @tally)
  claim @encoding.has_same_edges(old @encoding)
  claim @has_same_other_links(old self, kept)
  claim if (old self).has_shortest_forms() {
    every g: Id {
      g == gone
        or not @has_pair(kept, g)
        or @encoding.links.has(kept, g) == (old self).should_link_merged(kept, gone, g)
    }
  }

  // A pair that `kept` lists stays a list, unless `gone` brings edges to it.
  others = @partners(gone) + @encoding.links.rows[kept].keys()
  prove every g: Id {
    others.has(g) or (@tally.count(gone, g) == 0 and not @encoding.links.has(kept, g))
  }

  for at, other in others {
    invariant identical(@encoding.groups, old @encoding.groups) and identical(@tally, old @tally)
    invariant @encoding.has_same_edges(old @encoding)
    invariant @has_same_other_links(old self, kept)
    invariant every g: Id {
      @encoding.links.has(kept, g)
        == if g != kept and g != gone and others[..at].has(g) {
          (old self).should_link_merged(kept, gone, g)
        } else {
          (old @encoding).links.has(kept, g)
        }
    }

    if other == kept or other == gone { continue }
    @encoding.set_link(kept, other, @merged_block(kept, gone, other).prefers_link())
  }

  @encoding.set_link(kept, kept, @merged_inside(kept, gone).prefers_link())
}

fn Graph.heavier_first(self, g: Id, h: Id) -> (Id, Id) {
  if @weight(g) >= @weight(h) { (g, h) } else { (h, g) }
}

// About how much work it takes to move this group into another.
fn Graph.weight(self, group: Id) -> Int {
  @encoding.groups.members[group].size + @partner_count(group)
}

fn Graph.entries(self, g: Id, h: Id) -> Int { @block(g, h).entries() }

// The edges that would be inside the group, if these two were merged.
fn Graph.merged_inside(self, g: Id, h: Id) -> Block {
  @block(g, g).joined(@block(g, h)).joined(@block(h, h))
}

// The edges that the group would have with another, if these two were merged.
fn Graph.merged_block(self, g: Id, h: Id, other: Id) -> Block {
  @block(g, other).joined(@block(h, other))
}
