// Judges whether an open need is at risk.
part of plan

fn risk_of(
  owed: Owed,
  has_session: Bool,
  stretches: [Span],
  twilights: [Span],
  soon: Moment,
) -> Risk? {
  // A need is only left off the list if it has a session, and would still fit at `soon` or later.
  claim (result is none)
    == (has_session and owed.is_plannable() and owed.fits_from(soon, stretches))
  claim (result is none | some(:expires_soon)) == (has_session and owed.has_time_in(stretches))
  claim (result is some(:no_room)) == (not has_session and owed.has_time_in(stretches))
  claim (result is some(:only_twilight_left))
    == (not owed.has_time_in(stretches) and owed.has_time_in(twilights))
  claim (result is some(:unknown_setting)) == not owed.is_known
  claim (result is some(:unknown_length)) == (owed.is_known and owed.seconds is none)

  if not owed.is_known { return :unknown_setting }
  seconds = owed.seconds else return :unknown_length
  window = owed.need.window
  if has_session {
    later = Span { ..window, from: max(window.from, soon) }
    if stretches.any(stretch => later.overlap(stretch).has_room_for(seconds)) { return none }
  }

  if sessions.last_chance(window, stretches) is not none {
    return if has_session { :expires_soon } else { :no_room }
  }

  if sessions.last_chance(window, twilights) is none { :no_time_left } else { :only_twilight_left }
}

spec fn Owed.fits_from(self, soon: Moment, stretches: [Span]) -> Bool {
  any stretch in stretches {
    from = max(max(stretch.from, @need.window.from), soon)
    until = min(stretch.until, @need.window.until)
    from < until and 1s * (@seconds else 0) <= until - from
  }
}
