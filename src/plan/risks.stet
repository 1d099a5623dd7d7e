// Judges whether an open need is at risk.
part of plan

fn Owed.warning(
  self,
  has_session: Bool,
  instrument: Str,
  times: Times,
  ahead: SkyAhead,
) -> AtRisk? {
  risk = try @risk(has_session, times, ahead)
  AtRisk {
    instrument,
    observation: @observation,
    kind: @kind,
    missing: @need.missing,
    risk,
    deadline: @need.window.until,
    seconds: if risk is :no_room { @seconds } else { none },
  }
}

fn Owed.risk(self, has_session: Bool, times: Times, ahead: SkyAhead) -> Risk? {
  spec has_time = @has_time_in(ahead.suitable)

  // A need is only left off the list if it has a session, and would still fit after the notice.
  claim (result is none)
    == (has_session and @is_plannable() and @fits_from(times.notice_end, ahead.suitable))
  claim (result is none | some(:expires_soon)) == (has_session and has_time)
  claim (result is some(:no_room)) == (not has_session and has_time)
  claim (result is some(:only_twilight_left)) == (not has_time and @has_time_in(ahead.twilights))
  claim (result is some(:unknown_setting)) == not @is_known
  claim (result is some(:unknown_length)) == (@is_known and @seconds is none)

  if not @is_known { return :unknown_setting }
  seconds = @seconds else return :unknown_length
  window = @need.window
  if has_session {
    later = Span { ..window, from: max(window.from, times.notice_end) }
    if ahead.suitable.any(stretch => later.overlap(stretch).has_room_for(seconds)) { return none }
  }

  if sessions.last_chance(window, ahead.suitable) is not none {
    return if has_session { :expires_soon } else { :no_room }
  }

  if sessions.last_chance(window, ahead.twilights) is none {
    :no_time_left
  } else {
    :only_twilight_left
  }
}

spec fn Owed.fits_from(self, earliest: Moment, stretches: [Span]) -> Bool {
  any stretch in stretches {
    from = max(max(stretch.from, @need.window.from), earliest)
    until = min(stretch.until, @need.window.until)
    from < until and 1s * (@seconds else 0) <= until - from
  }
}
