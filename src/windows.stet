// The starts that work, as they're reported.
import json { Json }
import ./clock { Minute, SiteTime }

// An unbroken run of starts, which includes both of these.
pub data Window { earliest: SiteTime, latest: SiteTime }

// `nearest` is the start that's closest to the present one, or the later of two.
pub data Starts is Json { windows: List<Window>, nearest: SiteTime? }

pub spec fn offers(windows: [Window], start: Int) -> Bool {
  any window in windows { window.earliest.minute <= start <= window.latest.minute }
}

// They're in order, and no two could be joined.
pub spec fn are_apart(windows: [Window]) -> Bool {
  (every window in windows { window.earliest.minute <= window.latest.minute })
    and every at in 1..windows.size {
      windows[at - 1].latest.minute + 1 < windows[at].earliest.minute
    }
}

pub spec fn Starts.has_nearest_to(self, present: Int) -> Bool {
  nearest = @nearest?.minute else return @windows.size == 0
  offers(@windows, nearest) and every start: Minute {
    if offers(@windows, start) {
      (nearest - present).abs() < (start - present).abs()
        or ((nearest - present).abs() == (start - present).abs() and nearest >= start)
    }
  }
}

pub fn report(offered: [Minute], present: Minute) -> Starts {
  proved require offered.is_sorted()

  claim are_apart(result.windows)
  claim every start: Minute { offers(result.windows, start) == offered.has(start) }
  claim result.has_nearest_to(present)

  var windows = List<Window>()
  for done, minute in offered {
    invariant if done > 0 {
      windows.size > 0 and windows[windows.size - 1].latest.minute == offered[done - 1]
    } else {
      windows.size == 0
    }

    start = SiteTime { minute }
    if windows.is_empty() or windows[windows.size - 1].latest.minute + 1 < minute {
      windows.push(Window { earliest: start, latest: start })
    } else {
      windows[windows.size - 1].latest = start
    }
  }

  nearest = offered.min_by(minute => ((minute - present).abs(), -minute))
  Starts { windows, nearest: nearest.map(minute => SiteTime { minute }) }
}
