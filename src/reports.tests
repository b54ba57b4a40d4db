import ./helpers { minute, plowing }

fn report_with(fields: [Str]) -> Report? {
  json.decode_strict<Report>(`{` + fields.join(", ") + `}`) catch _ { return none }
}

test "a pass gets no credit for anything that its report leaves out" {
  var fields: List<Str> = [
    `"type": "pass"`,
    `"at": "2027-01-07T01:00:00Z"`,
    `"truck": "T1"`,
    `"road": "Main St"`,
    `"lanes": ["east"]`,
    `"from_m": 10`,
    `"to_m": 20`,
    `"blade": "down"`,
  ]
  expect report_with(fields)
    == Report.pass(Pass { ..plowing(minute(60), "Main St", ["east"], 10, 20), salt: false })

  _ = fields.remove(each(0..fields.size))
  expect report_with(fields) is none
}

fn is_a_depth(mm: Str) -> Bool {
  period = `"from": "2027-01-07T01:00:00Z", "to": "2027-01-07T02:00:00Z"`
  report_with([`"type": "snowfall", "zone": "ridge"`, period, "\"mm\": {mm}"]) is not none
}

test is_a_depth {
  "-0.01"     => false
  "0"         => true
  "0.001"     => false
  "100000"    => true
  "100000.01" => false
}

fn is_a_temperature(celsius: Str) -> Bool {
  at = `"at": "2027-01-07T01:00:00Z"`
  report_with([`"type": "temperature", "zone": "ridge"`, at, "\"celsius\": {celsius}"]) is not none
}

test is_a_temperature {
  "-273.16" => false
  "-273.15" => true
  "-4.001"  => false
}
