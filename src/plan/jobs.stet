// Gathers one session's needs into jobs.
part of plan

// One session's jobs, by their kind and their settings.
type Jobs {
  by_setup: Map<(Text, SettingList), Job> = Map(),
  seconds: Int = 0,
  added: ProofOnly<List<Owed>> = proof_only([]),
}
  claim @seconds == @by_setup.values().sum(job => job.seconds)
  claim every setup, job in @by_setup {
    job.seconds >= 0 and setup.0 == job.kind and setup.1 == job.settings.entry_list()
  }
  claim every _, job in @by_setup {
    every name in job.observations {
      any item in @added { item.observation == name and closes(job, item) }
    }
  }
  claim every item in @added {
    any _, job in @by_setup {
      job.kind == item.kind and job.observations.has(item.observation)
    }
  }

// Needs that are alike share their exposures, so a job takes as many as the shortest of them lacks,
// and lasts as long as that one would alone. Needs have to be added in order of deadline.
fn Jobs.add(edit self, owed: Owed) {
  claim identical(@added, old @added + [owed])
  claim old @seconds <= @seconds <= old @seconds + max(owed.seconds else 0, 0)

  settings = owed.rule.settings_for(owed.logged)
    else panic("a need is only planned if its settings are known")
  seconds = owed.seconds else panic("a need is only planned if its length is known")
  edit job = @by_setup.get_or_insert_by((owed.kind, settings.entry_list()), () => {
    Job {
      kind: owed.kind,
      settings,
      count: 0,
      seconds: 0,
      deadline: owed.need.window.until,
      observations: [],
    }
  })

  job.count = max(job.count, owed.need.missing)
  longer_by = max(seconds - job.seconds, 0)
  job.seconds += longer_by
  job.observations.push(owed.observation)
  @seconds += longer_by
  @added = proof_only(@added + [owed])
}

fn Jobs.session(self, group: Group, span: Span) -> Session {
  claim result.group() == group and result.span() == span
  claim result.seconds == @seconds and result.seconds == result.jobs.sum(job => job.seconds)
  claim every item in @added { has_job_for(result, item.id(group.instrument)) }
  claim every job in result.jobs {
    every name in job.observations {
      any item in @added { item.observation == name and closes(job, item) }
    }
  }

  Group { instrument, twilight } = group
  jobs = @by_setup.values()
  Session { instrument, twilight, from: span.from, until: span.until, seconds: @seconds, jobs }
}

// A job takes the exposures that a need lacks, and has the time for them.
spec fn closes(job: Job, item: Owed) -> Bool {
  job.kind == item.kind
    and item.need.missing <= job.count
    and item.is_matched_by(job.settings)
    and item.seconds is some(seconds)
    and seconds <= job.seconds
}
