// Matches a road's blade-up reports with its passes, and its withdrawals with its inspections, to
// find what still counts on each lane, and which withdrawals match nothing.
part of road_log

// A pass plows just if its blade was down, and salts just if it spread salt.
spec fn LoggedPass.made(self, event: Event) -> Bool {
  event.at == @run.at
    and event.span == @run.place.span
    and ((event.action is :plow and @blade is :down) or (event.action is :salt and @salt))
}

// Whether a pass was reported with the blade down, and with it up too.
spec fn RoadLog.has_corrected(self, pass: LoggedPass) -> Bool {
  pass.blade is :down and @raised.has(pass.run)
}

spec fn RoadLog.counts_on(self, lane: Int, pass: LoggedPass) -> Bool {
  pass.run.place.lanes.includes(lane) and not @has_corrected(pass)
}

spec fn events_of(pass: LoggedPass) -> [Event] {
  claim every event: Event { result.has(event) == pass.made(event) }

  (at, span) = (pass.run.at, pass.run.place.span)
  (if pass.blade is :down { [Event { at, action: :plow, span }] } else { [] })
    + (if pass.salt { [Event { at, action: :salt, span }] } else { [] })
}

spec fn LoggedDrift.event(self) -> Event { Event { at: @at, action: :drift, span: @place.span } }

spec fn Measurement.event(self) -> Event {
  Event { at: @at, action: :inspect(@mm), span: @place.span }
}

// All that counts on the lane at this position.
spec fn RoadLog.events_on(self, lane: Int) -> [Event] {
  opaque

  claim every event: Event {
    result.has(event)
      == ((any drift in @drifts { drift.place.lanes.includes(lane) and drift.event() == event })
        or (any pass in @passes { @counts_on(lane, pass) and pass.made(event) })
        or any each in @inspections {
          each.place.lanes.includes(lane) and not @withdrawn.has(each) and each.event() == event
        })
  }

  @drifts_on(lane) + @passes_on(lane) + @findings_on(lane)
}

spec fn RoadLog.drifts_on(self, lane: Int) -> [Event] {
  @drifts.filter(drift => drift.place.lanes.includes(lane)).map(drift => drift.event())
}

spec fn RoadLog.passes_on(self, lane: Int) -> [Event] {
  @passes.flat_map(pass => if @counts_on(lane, pass) { events_of(pass) } else { [] })
}

spec fn RoadLog.findings_on(self, lane: Int) -> [Event] {
  counted =
    @inspections.filter(each => each.place.lanes.includes(lane) and not @withdrawn.has(each))
  counted.map(each => each.event())
}

fn RoadLog.gather_events(self, lane: Int) -> List<Event> {
  claim result == @events_on(lane)

  var events = List<Event>()
  @gather_drifts(lane, edit events)
  @gather_passes(lane, edit events)
  @gather_findings(lane, edit events)
  events
}

fn RoadLog.gather_drifts(self, lane: Int, edit events: List<Event>) {
  claim events == old events + @drifts_on(lane)

  events.reserve(@drifts.size)
  for LoggedDrift { at, place } in @drifts {
    if place.lanes.has(lane) { events.push(Event { at, action: :drift, span: place.span }) }
  }
}

fn RoadLog.gather_passes(self, lane: Int, edit events: List<Event>) {
  claim events == old events + @passes_on(lane)

  for LoggedPass { run, blade, salt } in @passes {
    if not run.place.lanes.has(lane) or (blade is :down and @raised.has(run)) { continue }
    (at, span) = (run.at, run.place.span)
    if blade is :down { events.push(Event { at, action: :plow, span }) }
    if salt { events.push(Event { at, action: :salt, span }) }
  }
}

fn RoadLog.gather_findings(self, lane: Int, edit events: List<Event>) {
  claim events == old events + @findings_on(lane)

  for each in @inspections {
    if not each.place.lanes.has(lane) or @withdrawn.has(each) { continue }
    events.push(Event { at: each.at, action: :inspect(each.mm), span: each.place.span })
  }
}

spec fn RoadLog.has_withdrawn(self, inspection: Inspection) -> Bool {
  measurement_of(@road, inspection) is some(measurement) and @withdrawn.has(measurement)
}

spec fn RoadLog.has_entered(self, inspection: Inspection) -> Bool {
  measurement_of(@road, inspection) is some(measurement) and @inspections.has(measurement)
}

pub spec fn RoadLog.has_unmatched(self, withdrawal: Inspection) -> Bool {
  @has_withdrawal(withdrawal) and not @has_entered(withdrawal)
}

pub fn RoadLog.unmatched_withdrawals(self) -> List<Inspection> {
  claim every each: Inspection { result.has(each) == @has_unmatched(each) }

  entered = Set<Measurement>.of(@inspections)
  @withdrawn.entry_list().filter(each => not entered.has(each.key)).flat_map(each => each.value)
}
