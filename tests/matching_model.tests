// Says when two reports match, for the exact model and the tests that have to know. It calls none
// of the library's helpers, so that they can't share a mistake.
import /src/reports { Inspection, Pass }

pub fn is_same_inspection(a: Inspection, b: Inspection) -> Bool {
  (a.at, a.road, a.mm) == (b.at, b.road, b.mm)
    and Set<Text>.of(a.lanes) == Set<Text>.of(b.lanes)
    and Set<Int>.of([a.from_m, a.to_m]) == Set<Int>.of([b.from_m, b.to_m])
}

pub fn is_same_pass(a: Pass, b: Pass) -> Bool {
  (a.truck, a.at, a.road, a.from_m, a.to_m) == (b.truck, b.at, b.road, b.from_m, b.to_m)
    and Set<Text>.of(a.lanes) == Set<Text>.of(b.lanes)
}
