// These tests run the real main on a simulated machine.
import server/scenarios { CommandResult, becomes_true, run_command, start_command, write_file }

const morning: [u8] = embed "../../demo/morning.jsonl"
const morning_replies: [u8] = embed "../../demo/morning.replies.jsonl"

fn with_tool(scene: fn()) { scenarios.run(main, autostart: false, scene) }

fn lines(each_line: [Str]) -> Text { each_line.join("\n") + "\n" }

test "the demo" with scenarios {
  with_tool(() => {
    write_file("events", morning)
    expect run_command("events") == CommandResult { stdout: morning_replies.utf8_lossy() }
  })
}

test "a policy file changes the rules" with scenarios {
  input = lines([
    `{"type":"arrive","at":"2027-01-07T08:00:00Z","driver":"ann","vehicle":"large"}`,
    `{"type":"request","at":"2027-01-07T08:00:00Z","request":"r1","needs":"standard"}`,
    `{"type":"dispatch","at":"2027-01-07T08:00:29Z"}`,
    `{"type":"dispatch","at":"2027-01-07T09:00:30+01:00"}`,
    `{"type":"refuse","driver":"ann","request":"r1"}`,
    `{"type":"leave","driver":"ann"}`,
    `{"type":"line"}`,
  ])
  stdout = lines([
    `{"type":"dispatched","unserved":["r1"]}`,
    `{"type":"offer","request":"r1","driver":"ann"}`,
    `{"type":"dispatched","unserved":[]}`,
    `{"type":"sent_to_back","driver":"ann"}`,
    `{"type":"line","drivers":[]}`,
  ])
  with_tool(() => {
    write_file("policy", `{"free_refusals": 0, "max_rider_wait": 30}`)
    expect run_command("--policy policy", input: input) == CommandResult { stdout }
  })
}

test "a policy's fields and defaults are the ones in the README" {
  expect json.decode_strict<Policy>(`{}`) == json.decode_strict<Policy>(lines([
    `{"free_refusals": 1, "accessible_reserve": 1, "large_reserve": 1, "max_rider_wait": 300,`,
    `"max_driver_hold": 5400, "short_trip": 600, "pass_lifetime": 3600,`,
    `"ordinary_offers_per_pass": 3}`,
  ]))
}

// The demo has the other two reasons.
test "a wrong vehicle and a refusal are each explained in their own words" with scenarios {
  input = lines([
    `{"type":"arrive","at":"2027-01-07T08:00:00Z","driver":"ann","vehicle":"standard"}`,
    `{"type":"arrive","at":"2027-01-07T08:00:00Z","driver":"bob","vehicle":"large"}`,
    `{"type":"arrive","at":"2027-01-07T08:00:00Z","driver":"cy","vehicle":"large_accessible"}`,
    `{"type":"request","at":"2027-01-07T08:00:00Z","request":"r1","needs":"large"}`,
    `{"type":"dispatch","at":"2027-01-07T08:00:00Z"}`,
    `{"type":"refuse","driver":"bob","request":"r1"}`,
    `{"type":"leave","driver":"ann"}`,
    `{"type":"dispatch","at":"2027-01-07T08:00:00Z"}`,
  ])
  stdout = lines([
    `{"type":"offer","request":"r1","driver":"bob"}`,
    `{"type":"skipped","driver":"ann","request":"r1","went_first":"bob","reason":"wrong_vehicle",`
      + `"message":"The rider needed a different kind of vehicle."}`,
    `{"type":"dispatched","unserved":[]}`,
    `{"type":"offer","request":"r1","driver":"cy"}`,
    `{"type":"skipped","driver":"bob","request":"r1","went_first":"cy","reason":"refused",`
      + `"message":"You had already refused this ride."}`,
    `{"type":"dispatched","unserved":[]}`,
  ])
  with_tool(() => {
    expect run_command("", input: input) == CommandResult { stdout }
  })
}

test "every notice and open request is printed, and a driver is reserved from their arrival"
    with scenarios {
  input = lines([
    `{"type":"arrive","at":"2027-01-07T08:00:00Z","driver":"ann","vehicle":"large"}`,
    `{"type":"arrive","at":"2027-01-07T08:00:01Z","driver":"bob","vehicle":"accessible"}`,
    `{"type":"arrive","at":"2027-01-07T08:00:02Z","driver":"cy","vehicle":"standard"}`,
    `{"type":"request","at":"2027-01-07T09:29:00Z","request":"r1","needs":"standard"}`,
    `{"type":"request","at":"2027-01-07T09:29:00Z","request":"r2","needs":"standard"}`,
    `{"type":"request","at":"2027-01-07T09:29:00Z","request":"r3","needs":"standard"}`,
    `{"type":"dispatch","at":"2027-01-07T09:29:59Z"}`,
    `{"type":"dispatch","at":"2027-01-07T09:30:00Z"}`,
  ])
  reserved = `"request":"r1","went_first":"cy","reason":"reserved",`
    + `"message":"Your vehicle is being saved for a rider who needs a large or accessible one."}`
  stdout = lines([
    `{"type":"offer","request":"r1","driver":"cy"}`,
    `{"type":"skipped","driver":"ann",` + reserved,
    `{"type":"skipped","driver":"bob",` + reserved,
    `{"type":"dispatched","unserved":["r2","r3"]}`,
    `{"type":"offer","request":"r2","driver":"ann"}`,
    `{"type":"dispatched","unserved":["r3"]}`,
  ])
  with_tool(() => {
    expect run_command("", input: input) == CommandResult { stdout }
  })
}

test "just the short trips earn passes, and each has its own number" with scenarios {
  up_to_the_trip = lines([
    `{"type":"arrive","at":"2027-01-07T08:00:00Z","driver":"ann","vehicle":"standard"}`,
    `{"type":"request","at":"2027-01-07T08:00:00Z","request":"r1","needs":"standard"}`,
    `{"type":"dispatch","at":"2027-01-07T08:00:00Z"}`,
    `{"type":"accept","driver":"ann","request":"r1"}`,
  ])
  finish = `"type":"finish","at":"2027-01-07T08:15:00Z","driver":"ann","request":"r1"`
  var input = ""
  for seconds in [600, 601, 0] {
    input += "{up_to_the_trip}\{{finish},\"trip_seconds\":{seconds}}\n"
  }

  offered =
    lines([`{"type":"offer","request":"r1","driver":"ann"}`, `{"type":"dispatched","unserved":[]}`])
  stdout = lines([
    offered + `{"type":"pass","driver":"ann","pass":1,"expires":"2027-01-07T09:15:00Z"}`,
    offered + offered + `{"type":"pass","driver":"ann","pass":2,"expires":"2027-01-07T09:15:00Z"}`,
  ])
  with_tool(() => {
    expect run_command("", input: input) == CommandResult { stdout }
  })
}

test "an event with a field that would be ignored is rejected" {
  var queue = Queue()
  event = `{"type":"request","at":"2027-01-07T08:00:00Z","request":"r1","needs":"large"`
  expect not protocol.handle(edit queue, event + `,"accessible":true}`, 1, _ => {})
  expect protocol.handle(edit queue, event + `}`, 2, _ => {})
}

test "a bad event is rejected by its line number, and the rest carry on" with scenarios {
  input = lines([`{"type":"dispatch"}`, "", `{"type":"leave","driver":"ann"}`, `{"type":"line"}`])
  stdout = lines([
    `{"type":"rejected","line":1,"reason":"malformed","message":"\"at\": is needed"}`,
    `{"type":"rejected","line":3,"reason":"unknown_driver","message":"the driver holds no place"}`,
    `{"type":"line","drivers":[]}`,
  ])
  stderr = "airport-queue: events rejected: 2\n"
  with_tool(() => {
    expect run_command("", input: input) == CommandResult { exit_code: 1, stdout, stderr }
  })
}

test "a bad policy stops the command before any event" with scenarios {
  with_tool(() => {
    for policy in [`{"short_trip":-1}`, `{"large_reserve":-1}`, `{"larg_reserve":1}`, ""] {
      write_file("policy", policy)
      result = run_command("--policy policy", input: `{"type":"line"}`)
      expect result.exit_code == 2 and result.stdout == ""
      expect result.stderr.starts_with("airport-queue: policy: ")
    }
  })
}

test "each event is answered as it arrives" with scenarios {
  with_tool(() => {
    process = start_command("")
    process.type_text(lines([`{"type":"line"}`]))
    expect becomes_true(1s, () => process.stdout() == lines([`{"type":"line","drivers":[]}`]))
    process.close_input()
    expect process.wait_for_exit(1s) == 0
  })
}

test "a damaged event that's rejected changes nothing" (position: u16, new_byte: u8) {
  var input = copy morning, queue = Queue()
  input[Int(position) % morning.size] = new_byte
  for line in input.split('\n') {
    before = copy queue
    if not protocol.handle(edit queue, line, 1, _ => {}) { expect queue == before }
  }
}
