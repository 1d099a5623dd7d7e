// The route for the dawn work list.
import settings
import server/http { Request }
import server/verbs { Verbs }
import ./access { Operator }
import ./plan { WorkList }
import ./sky { Site }
import ./state { database }

pub fn add_routes(edit router: http.Router<Text>) {
  // The list is needed most when it's longest, as after a month with nothing calibrated.
  roomy = http.Options { memory: 1 << 30, cpu: 20s }
  router.with(roomy, group => { group.read("GET /work-list", show) })
}

type Hours = Int where 0 <= it <= 1_000

// By default, it warns of whatever can't wait for tomorrow's list.
data Notice is http.Query { within_hours: Hours = 24 }

fn show(_: Operator, request: Request, notice: Notice) -> WorkList {
  (site, now) = (settings.Given<Site>.get(), Clock.now())
  database.read(request, state => plan.work_list(state, site, now, 1h * notice.within_hours))
}
