// Which routes are taken, and how their times and places are read.
import server/scenarios { write_bytes }
import /src/main { with_beams, with_server, with_server_at }
import ./helpers/client { Stop, divert, open, position, send, send_last, stop, summarize, today_at }
import ./helpers/samples { a_day_early, eastbound, eastbound_plan, under_way, usual_plan }

fn expect_already_over(connection: Str, line: Str) {
  reply = write_bytes(connection, "{line}\n", 1s).bytes()
  expect summarize(reply) == ["error bad_route"] and reply.contains("the route is already over")
}

test "a route that can't be planned is refused" with scenarios {
  with_server(() => {
    far_ahead = Stop { time: "2027-03-04T09:01:00Z", lon: 1.0 }
    expect send_last("a", open("BA1", 1, [stop("09:10", 0.0), far_ahead])) == ["error bad_route"]
    expect send_last("b", open("BA1", 1, eastbound().reversed())) == ["error bad_route"]
    expect send_last("c", open("BA1", 1, [stop("09:10", 0.0), stop("09:20", 181.0)]))
      == ["error bad_message"]
    expect send_last("d", open("BA1", demand: 0)) == ["error bad_message"]
    expect send("e", open("BA1")) == eastbound_plan
  })
}

test "a route with yesterday's date opens no call" with scenarios {
  with_server(() => {
    expect_already_over("a", a_day_early(open("F", 4, under_way())))
    expect send("b", open("F", 4, under_way())).last() == "10:06-10:30 east"
  })
}

// A scene can't stop the clock, so flight.tests has the case of exactly an hour.
test "a route may have ended within the last hour, and no earlier" with scenarios {
  with_server(() => {
    landed = open("F", 4, [stop("07:00", 0.0), stop("08:00", 14.0)])
    expect_already_over("a", landed.replace("08:00:00", "07:59:59"))
    reply = write_bytes("b", "{landed.replace("08:00:00", "08:00:01")}\n", 1s)
    expect reply.bytes().utf8_lossy().trim() == `{"type":"plan","steps":[],"warnings":[]}`
  })
}

test "a diversion with yesterday's date is refused, and the flight keeps its capacity"
    with scenarios {
  route = each(under_way(), [stop("10:30", 14.0)])
  with_server(() => {
    plan = send("a", open("F", 4, under_way()))
    expect_already_over("a", a_day_early(divert(route)))
    expect send("b", open("G", 4, under_way()))
      == ["09:01-09:22 west", "09:58-10:30 east", "lost 09:22-09:58 no_capacity"]
    expect send("a", position("09:00", 1.4)) == plan
  })
}

test "a route's times may have any offset, and the plan's are in UTC" with scenarios {
  route = [
    Stop { time: "2027-03-01T14:20:00+05:30", lon: 0.0 },
    Stop { time: "2027-03-01T02:30:00-08:00", lon: 14.0 },
  ]

  with_server_at(10s, () => {
    reply = write_bytes("a", "{open("F", 4, route)}\n", 1s).bytes()
    expect summarize(reply) == usual_plan and reply.contains(today_at("09:01"))
  })
}

test "north and south, and east and west, mean the same in a route as in the file" with scenarios {
  beams = `{"beams": [{"name": "britain", "lat": 54, "lon": -3, "radius_km": 100, "capacity": 9}]}`
  (lat, lon) = (each(54.0, -54.0), each(-3.0, 3.0))
  with_beams(beams, () => {
    expect send("a", open("BA1", 1, [stop("09:10", lon, lat), stop("09:20", lon, lat)]))
      == if lat > 0.0 and lon < 0.0 {
        ["09:10-09:20 britain"]
      } else {
        ["lost 09:10-09:20 no_coverage"]
      }
  })
}
