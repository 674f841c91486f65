// The CSV that --assignments and --quakes print.
import server/scenarios { CommandResult }
import ../volcano { point }
import ./legs { out_and_back }
import ./scene { Scene }
import ./sites { one_quake, plain, quakes_at }

with scenarios

test "each arrival's quake" {
  expected = """
    station,wave,time,quake,residual_s
    MID,P,2027-01-08T12:00:02.400Z,1,0.000
    EAST,P,2027-01-08T12:00:02.600Z,1,0.000
    NORTH,P,2027-01-08T12:00:03.000Z,1,0.000
    WEST,P,2027-01-08T12:00:03.000Z,1,0.000
    SOUTH,P,2027-01-08T12:00:04.000Z,1,0.000
    MID,S,2027-01-08T12:00:04.800Z,1,0.000
    EAST,S,2027-01-08T12:00:05.200Z,1,0.000
    WEST,S,2027-01-08T12:00:06.000Z,1,0.000
    MID,P,2027-01-08T12:00:07.123456Z,,

    """
  expect one_quake().run("--assignments") == CommandResult { stdout: expected }
}

test "a residual is how late an arrival is" {
  var scene = one_quake()
  scene.arrivals[3] = "WEST,P,2027-01-08T12:00:03.1Z"
  expect scene.run("--assignments").stdout.contains("\nWEST,P,2027-01-08T12:00:03.100Z,1,0.072\n")

  // The others are -14, -8, -21, -16, 4, 15 and -25 ms.
  expect scene.last_row()[5] == "0.030"
}

test "--quakes has a row for each quake, with its swarm and leg" {
  expected = """
    quake,time,east_km,north_km,depth_km,stations,arrivals,rms_s,at_edge,in_line,swarm,leg
    1,2027-03-01T00:00:10.000Z,0.00,0.00,6.00,7,14,0.000,0,0,1,1
    2,2027-03-01T00:05:10.002Z,-4.00,0.00,7.00,7,14,0.000,0,0,2,1
    3,2027-03-01T00:10:10.004Z,0.60,0.00,6.00,7,14,0.000,0,0,1,1
    4,2027-03-01T00:20:10.006Z,1.20,0.00,6.00,7,14,0.000,0,0,1,1
    5,2027-03-01T00:30:10.008Z,-4.00,0.00,7.00,7,14,0.000,0,0,2,1
    6,2027-03-01T00:30:10.010Z,1.80,0.00,6.00,7,14,0.000,0,0,1,1
    7,2027-03-01T00:40:10.012Z,2.40,0.00,6.00,7,14,0.000,0,0,1,1
    8,2027-03-01T00:50:10.014Z,2.40,0.00,6.00,7,14,0.000,0,0,1,2
    9,2027-03-01T00:55:10.016Z,-4.00,0.00,7.00,7,14,0.000,0,0,2,1
    10,2027-03-01T01:00:10.018Z,1.80,0.00,6.00,7,14,0.000,0,0,1,2
    11,2027-03-01T01:10:10.020Z,1.20,0.00,6.00,7,14,0.000,0,0,1,2
    12,2027-03-01T01:20:10.022Z,0.60,0.00,6.00,7,14,0.000,0,0,1,2
    13,2027-03-01T01:30:10.024Z,0.00,0.00,6.00,7,14,0.000,0,0,1,2
    14,2027-03-01T03:20:10.026Z,0.00,0.00,5.00,5,10,0.000,0,1,,

    """
  beside = [5, 30, 55].map(minute => (minute, point(-4.0, 0.0, 7.0)))
  quakes = beside + out_and_back(0, 0.6) + [(200, point(0.0, 0.0, 5.0))]
  var scene = quakes_at(quakes.sorted_by(quake => quake.0))
  scene.outages = [["F,2027-03-01T02:30:00Z,", "G,2027-03-01T02:30:00Z,"]]
  expect scene.run("--min-leg 5 --quakes") == CommandResult { stdout: expected }
}

test "--quakes marks a quake at an edge, and has only its header if there's no quake" {
  header =
    "quake,time,east_km,north_km,depth_km,stations,arrivals,rms_s,at_edge,in_line,swarm,leg\n"
  expect one_quake().run("--quakes --max-depth 11.8").stdout.ends_with(",1,0,,\n")
  expect plain().run("--quakes") == CommandResult { stdout: header }
}

test "--quakes has a quake that's below --max-depth at that depth, with its mark" {
  expected = """
    quake,time,east_km,north_km,depth_km,stations,arrivals,rms_s,at_edge,in_line,swarm,leg
    1,2027-03-01T00:00:10.000Z,0.00,0.00,6.00,5,10,0.000,0,0,,
    2,2027-03-01T00:10:10.025Z,0.00,0.00,8.00,5,10,0.009,1,0,,

    """
  var scene = Scene {
    stations: ["MID,0,0,0", "EAST,6,0,0", "WEST,-6,0,0", "NORTH,0,6,0", "SOUTH,0,-6,0"],
  }

  scene.arrivals += scene.waves(0s, point(0.0, 0.0, 6.0))
  scene.arrivals += scene.waves(10m, point(0.0, 0.0, 8.1))
  expect scene.run("--max-depth 8 --quakes") == CommandResult { stdout: expected }
}

test "--quakes is refused with --assignments" {
  refused = one_quake().run("--quakes --assignments")
  expect refused.exit_code == 2 and refused.stdout == ""
  expect refused.stderr.contains("--quakes and --assignments can't both be given")
}
