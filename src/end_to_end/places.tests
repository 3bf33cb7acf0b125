// The stops and runs that several of these files share.

// Stops b and c are 112 m apart, and the others are far more than a walk from each other.
pub const line_stops = """
  stop_id,stop_lat,stop_lon,district
  a,0,0,West
  b,0,0.02,Mid
  c,0,0.021,Mid
  d,0,0.05,East
  n,0.03,0.05,North
  """

// A road from the west that splits at `fork`. Stops c2 and n2 are a short walk from c and n.
pub const fork_stops = """
  stop_id,stop_lat,stop_lon,district
  a,45.0000,7.0000,West
  b,45.0000,7.0200,West
  c,45.0000,7.0400,Center
  c2,45.0003,7.0400,Center
  fork,45.0000,7.0600,Center
  n,45.0200,7.0800,North
  n2,45.0230,7.0800,North
  s,44.9800,7.0800,South
  """

pub const branches = [
  "north 1 a@8:00 b@8:05 c@8:10 fork@8:15 n@8:25",
  "south 1 a@8:15 b@8:20 c@8:25 fork@8:30 s@8:40",
  "north2 1 a@8:30 b@8:35 c@8:40 fork@8:45 n2@8:56",
  "back 1 n@8:20 fork@8:30 c2@8:35 b@8:40 a@8:45",
  "eve-s 1 s@17:00 fork@17:10 c2@17:15",
  "eve-n 1 n2@17:00 fork@17:10 c2@17:15",
  "eve-c 1 c2@18:00 b@18:05",
]
