// Which needs are planned together, and in what time.
part of plan

// The times that a work list goes by.
data Times {
  now: Moment,         // The clock, which says whether a need is open.
  start: Moment,       // No session begins before this.
  notice_end: Moment,  // A need gets a warning unless it would still fit from here on.
}

// An instrument's needs that require twilight, or else its others. Each is planned by itself.
data Group { instrument: Text, twilight: Bool }

// The sky from a list's start until a group's last deadline.
data SkyAhead {
  until: Moment,
  suitable: List<Span>,  // The stretches that the group may be planned in, in order of preference.
  twilights: List<Span>,
}

// Twilight is only for what requires it. The rest would rather be in daylight, since the dark is
// for observing.
fn sky_ahead(site: Site, group: Group, times: Times, until: Moment) -> SkyAhead {
  claim result.until == until and result.follows(site, group, times)

  sky.Stretches { daylight, twilight, dark } = site.stretches(Span { from: times.start, until })
  SkyAhead {
    until,
    suitable: if group.twilight { twilight } else { daylight + dark },
    twilights: twilight,
  }
}

// Its stretches are just those of the site.
spec fn SkyAhead.follows(self, site: Site, group: Group, times: Times) -> Bool {
  span = Span { from: times.start, until: @until }
  are_stretches(@suitable, site, group.twilight, span)
    and are_whole(@suitable, site, span)
    and are_stretches(@twilights, site, true, span)
}

// They have just the times of a span that have this sky.
spec fn are_stretches(stretches: [Span], site: Site, twilight: Bool, span: Span) -> Bool {
  opaque
  every time: Moment {
    holds(stretches, time) == (span.has(time) and site.is_twilight(time) == twilight)
  }
}

// None is cut short, unless by the end of the span.
spec fn are_whole(stretches: [Span], site: Site, span: Span) -> Bool {
  opaque
  every stretch in stretches { stretch.until == span.until or site.is_edge(stretch.until) }
}
