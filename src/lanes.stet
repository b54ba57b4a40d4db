// Keeps what was last done to each stretch of one lane.
import ./plan { PlowingDepth }
import ./units { Meters, Millimeters, Span }

// The depth that an inspection measured.
pub data Finding { at: Moment, mm: Millimeters }

// When a stretch was last plowed, and the salt, the drift and the findings on it since. A finding
// is shallow if it's below the plowing depth, and otherwise deep.
pub data Surface {
  plowed_at: Moment? = none,
  salted_at: Moment? = none,
  drifted_at: Moment? = none,
  last_finding: Finding? = none,  // Its depth rests on this.
  // Its wait rests on this, so that a deep finding can't restart it.
  last_shallow: Finding? = none,
  found_deep_at: Moment? = none,  // The first deep finding since the last shallow one.
}

pub type Action = plow | inspect(Millimeters) | salt | drift

// Events at the same moment are applied in this order, so that a plow or an inspection only removes
// what came earlier, and the deepest inspection is the first.
pub fn Action.rank(self) -> (Int, Int) {
  match self {
    :plow => (0, 0)
    :inspect(mm) => (1, -mm.units)
    :salt => (2, 0)
    :drift => (3, 0)
  }
}

pub fn Action.may_end_a_wait(self, plow_at_mm: PlowingDepth) -> Bool {
  self is :plow or (self is :inspect(mm) and mm < plow_at_mm)
}

pub data Event { at: Moment, action: Action, span: Span }

pub fn Surface.after(self, event: Event, plow_at_mm: PlowingDepth) -> Surface {
  // Only a plow counts as a plowing, and it takes the salt, the drift and the findings with it.
  claim result.plowed_at == if event.action is :plow { some(event.at) } else { @plowed_at }
  claim if event.action is :plow { result == Surface { plowed_at: event.at } }

  // Nothing else but a shallow finding clears a drift, or changes when it was first reported.
  spec is_shallow = event.action is :inspect(mm) and mm < plow_at_mm
  claim if event.action is not :plow and not is_shallow and @drifted_at is not none {
    result.drifted_at == @drifted_at
  }

  // A drift is always noted, and nothing else leaves one.
  claim if @drifted_at is none {
    result.drifted_at == if event.action is :drift { some(event.at) } else { none }
  }

  // New salt replaces the old, and a drift or an inspection leaves it alone.
  claim if event.action is :salt { result.salted_at == event.at }
  claim if event.action is :drift | :inspect(_) { result.salted_at == @salted_at }

  match event.action {
    :plow => Surface { plowed_at: event.at }
    :inspect(mm) => @after_finding(Finding { at: event.at, mm }, plow_at_mm)
    :salt => Surface { ..self, salted_at: event.at }
    :drift => Surface { ..self, drifted_at: @drifted_at else event.at }
  }
}

fn Surface.after_finding(self, finding: Finding, plow_at_mm: PlowingDepth) -> Surface {
  // Only the deepest of one moment's findings counts, and that came first.
  if @last_finding?.at == finding.at { return self }

  inspected = Surface { ..self, last_finding: finding }
  if finding.mm < plow_at_mm {
    Surface { ..inspected, last_shallow: finding, found_deep_at: none, drifted_at: none }
  } else {
    Surface { ..inspected, found_deep_at: @found_deep_at else finding.at }
  }
}

pub data Stretch { span: Span, surface: Surface }

// The stretches are in order, and cover the whole lane with no gaps or overlaps.
pub type Lane { pub readonly length: Meters, pub readonly stretches: List<Stretch> }
  claim tiles(@stretches, @length)

spec fn tiles(stretches: [Stretch], length: Int) -> Bool {
  stretches.size > 0
    and stretches[0].span.from_m == 0
    and stretches[stretches.size - 1].span.to_m == length
    and (every i in 1..stretches.size { stretches[i - 1].span.to_m == stretches[i].span.from_m })
    and every i in 0..stretches.size {
      every j in i + 1..stretches.size { stretches[i].span.to_m <= stretches[j].span.from_m }
    }
}

pub fn Lane.new(length: Meters) -> Lane {
  require length > 0

  Lane {
    length,
    stretches: [Stretch { span: Span { from_m: 0, to_m: length }, surface: Surface {} }],
  }
}

pub fn Lane.surface_at(self, meter: Meters) -> Surface {
  require meter < @length
  claim every stretch in @stretches {
    if stretch.span.has(meter) { result == stretch.surface }
  }

  @stretches[@index_at(meter)].surface
}

// Returns the stretches that have any part of the span.
pub fn Lane.stretches_in(self, span: Span) -> [Stretch] {
  require span.to_m <= @length
  claim every stretch in result { @stretches.has(stretch) and stretch.span.overlaps(span) }
  claim every stretch in @stretches {
    if stretch.span.overlaps(span) { result.has(stretch) }
  }

  @stretches[@index_at(span.from_m)..@index_at(span.to_m - 1) + 1]
}

// Returns the index of the stretch that has this meter, or one past the last at the lane's end.
fn Lane.index_at(self, meter: Meters) -> Int {
  claim 0 <= result <= @stretches.size
  claim (result < @stretches.size) == (meter < @length)
  claim every i, stretch in @stretches { stretch.span.has(meter) == (i == result) }

  @stretches.partition_point(stretch => stretch.span.to_m <= meter)
}

// An event changes every meter that it covers, and no other.
pub spec fn Lane.follows(self, before: Lane, event: Event, plow_at_mm: PlowingDepth) -> Bool {
  @length == before.length and every meter in 0..@length {
    was = before.surface_at(meter)
    @surface_at(meter) == if event.span.has(meter) { was.after(event, plow_at_mm) } else { was }
  }
}

// Events have to be applied in time order, and by rank within a moment.
pub fn Lane.apply(edit self, event: Event, plow_at_mm: PlowingDepth) {
  require event.span.to_m <= @length
  claim @follows(old self, event, plow_at_mm)

  first = @cut_at(event.span.from_m)
  end = @cut_at(event.span.to_m)
  if event.action is :plow {
    @plow(first, end, event, plow_at_mm)
  } else {
    @cover(first, end, event, plow_at_mm)
  }
}

// Whether the stretches from `first` up to `end` make up just this span.
spec fn Lane.is_cut_to(self, first: Int, end: Int, span: Span) -> Bool {
  0 <= first < end <= @stretches.size
    and @stretches[first].span.from_m == span.from_m
    and @stretches[end - 1].span.to_m == span.to_m
}

// A plow leaves the same surface everywhere, so joining its stretches keeps the list short.
fn Lane.plow(edit self, first: Int, end: Int, event: Event, plow_at_mm: PlowingDepth) {
  proved require @is_cut_to(first, end, event.span) and event.action is :plow
  claim @follows(old self, event, plow_at_mm)

  @stretches[first] = Stretch {
    span: event.span,
    surface: @stretches[first].surface.after(event, plow_at_mm),
  }

  @stretches.remove_range(first + 1, end)
}

// Salt, a drift or a finding goes on top of what each stretch already has.
fn Lane.cover(edit self, first: Int, end: Int, event: Event, plow_at_mm: PlowingDepth) {
  proved require @is_cut_to(first, end, event.span)
  claim @follows(old self, event, plow_at_mm)

  for i in first..end {
    // Just the stretches so far have changed, and none has moved.
    invariant @stretches.size == (old @stretches).size and every j, was in old @stretches {
      @stretches[j].span == was.span
        and @stretches[j].surface
          == if first <= j < i { was.surface.after(event, plow_at_mm) } else { was.surface }
    }

    @stretches[i].surface = @stretches[i].surface.after(event, plow_at_mm)
  }
}

// Makes a stretch start at this meter, unless it's the lane's end, and returns its index.
fn Lane.cut_at(edit self, cut: Meters) -> Int {
  require cut <= @length
  claim @length == old @length
  claim every meter in 0..@length { @surface_at(meter) == (old self).surface_at(meter) }

  index = @index_at(cut)
  if cut == @length or @stretches[index].span.from_m == cut { return index }
  Stretch { span, surface } = @stretches[index]
  @stretches[index].span = Span { ..span, to_m: cut }
  @stretches.insert(index + 1, Stretch { span: Span { ..span, from_m: cut }, surface })
  index + 1
}
