// A log describes one input file, for tests to generate. Each maker here reaches something that
// generated logs seldom do.
import random

// The time since the rower's last row. At the model's rate, 0.75 s is the longest short step, and
// 1.5 s is the longest that isn't a gap.
pub table Step | seconds: F64 {
  sudden       | 0.125
  early        | 0.625
  short        | 0.75
  due          | 1.0
  late         | 1.25
  latest       | 1.5
  gap          | 1.625
}

// These are on and around the model's thresholds, which are 20 and 40 N.
pub table Level | newtons: F64 {
  backward      | -7.5
  slack         | 11.0
  at_low        | 20.0
  between       | 31.0
  at_high       | 40.0
  firm          | 47.25
  hard          | 303.0
}

// Two of these are the same rower.
pub table Spelling | written: Str {
  bow              | "Bow"
  loud_bow         | "BOW"
  bowman           | "Bowman"
  two              | "two"
}

pub type Reading = force(Level) | blank | nan
pub type Layout = time_first | rower_first | no_rower
pub data Log { layout: Layout, rows: List<(Spelling, Step, Reading)> }

pub fn Layout.line(self, time: Str, rower: Str, force: Str) -> Text {
  match self {
    :time_first => "{time},{rower},{force}\n"
    :rower_first => "{rower},{force},{time}\n"
    :no_rower => "{force},{time}\n"
  }
}

// Generated lists are mostly too short to have several whole strokes in a row.
pub fn long_logs(seed: u64) -> List<Log> {
  var rng = random.new(seed)
  readings = Level.all.flat_map(level => List.filled(3, Reading.force(level))) + [:blank, :nan]
  List.filled_by(3, _ => Log {
    layout: Layout.all[rng.below(Layout.all.size)],
    rows: List.filled_by(
      500,
      _ => (
        Spelling.all[rng.below(Spelling.all.size)],
        Step.all[rng.below(Step.all.size)],
        readings[rng.below(readings.size)],
      ),
    ),
  })
}

// The rowers in `long_logs` seldom all rest at once. These files have some of the crew rowing in
// bursts on one clock, with rests on either side of 10 seconds.
pub fn outing_logs(seed: u64) -> List<Log> {
  var rng = random.new(seed), ticks = List<(Step, Bool)>()
  for burst in 0..12 {
    for _ in 0..1 + rng.below(20) {
      ticks.push((Step.all[rng.below(Step.all.size)], burst % 2 == 0))
    }
  }

  readings = Level.all.flat_map(level => List.filled(3, Reading.force(level))) + [:blank, :nan]
  List.filled_by(3, _ => {
    layout = Layout.all[rng.below(Layout.all.size)]
    var crew: List<Spelling> = [if rng.below(2) == 0 { :bow } else { :loud_bow }, :bowman, :two]
    rng.shuffle(edit crew)
    crew.truncate(if layout is :no_rower { 1 } else { 1 + rng.below(3) })

    var rows = List<(Spelling, Step, Reading)>()
    for (step, is_rowing) in ticks {
      for spelling in crew {
        reading = if is_rowing { readings[rng.below(readings.size)] } else { :force(:slack) }
        rows.push((spelling, step, reading))
      }
    }

    Log { layout, rows }
  })
}

// The other logs seldom have ten cycles in a row. This one has long runs of them, with now and then
// a gap, a rest or a lost sample.
pub fn steady_log(seed: u64) -> Log {
  var rng = random.new(seed), rows = List<(Spelling, Step, Reading)>()
  for _ in 0..60 {
    pull = List.filled(1 + rng.below(2), if rng.below(2) == 0 { Level.firm } else { Level.hard })
    recovery = List.filled(if rng.below(20) == 0 { 10 } else { 1 + rng.below(3) }, Level.slack)
    for level in pull + recovery {
      step: Step = if rng.below(80) == 0 { :gap } else if rng.below(2) == 0 { :due } else { :late }
      rows.push((:bow, step, if rng.below(80) == 0 { :blank } else { :force(level) }))
    }
  }

  Log { layout: :time_first, rows }
}

// The other logs seldom have a whole pull of about 0.1 or 5 seconds. This one has both kinds among
// its strokes, on either side of those limits.
pub fn knock_and_stuck_sensor_log(seed: u64) -> Log {
  var rng = random.new(seed), rows = List<(Spelling, Step, Reading)>()
  for _ in 0..60 {
    (step, size) = match rng.below(5) {
      0 => (Step.sudden, 1)
      1 => (Step.due, 4 + rng.below(4))
      else => (Step.due, 1)
    }

    for at in 0..size + 2 {
      levels = if 0 < at <= size { [Level.firm, Level.hard] } else { [Level.backward, Level.slack] }
      rows.push((:bow, step, :force(levels[rng.below(2)])))
    }
  }

  Log { layout: :time_first, rows }
}

// The other logs seldom begin or end with several missing forces. These are short, and lack half.
pub fn missing_force_logs(seed: u64) -> List<Log> {
  var rng = random.new(seed), logs = long_logs(seed)
  for edit log in logs {
    log.rows.truncate(1 + rng.below(30))
    for edit row in log.rows {
      if rng.below(2) == 0 {
        row.2 = if rng.below(2) == 0 { :blank } else { :nan }
      }
    }
  }

  logs
}
